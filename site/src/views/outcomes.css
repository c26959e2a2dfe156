h2 b { font-size: 1.9rem; line-height: 1 }
h3 { margin-top: 8px; font-size: 12px; font-weight: 600 }
h3:first-child { margin-top: 0 }
h3 small { color: var(--muted-foreground); font-size: inherit; font-weight: 400 }

.outcomes { justify-content: space-between }

.rates { display: grid; grid-template-columns: 1fr 1fr; gap: 8px }
.headline { display: grid; padding: 8px 12px; border-radius: 10px; background: var(--sand) }
.headline span { font-size: 12px; font-weight: 600 }
.headline b { font: 700 2.1rem / 1.1 var(--font-heading) }
.headline small { color: var(--muted-foreground); font-size: 12px; line-height: 1.35 }

.outcome {
  display: grid;
  grid-template-columns: 11px 5rem 1fr 2.2rem;
  align-items: center;
  gap: 8px;
  width: calc(100% + 12px);
  margin-inline: -6px;
  padding: 3px 6px;
}

.outcome b { text-align: right }

.track { height: 10px; border-radius: 3px; background: var(--sand); overflow: hidden }
.track span { display: block; height: 100%; background: var(--tone) }

.total {
  display: flex;
  justify-content: space-between;
  margin-top: 4px;
  padding-top: 5px;
  border-top: 1px solid var(--ink);
}

/* It keeps room for its two longest sentences, so that nothing moves during a drag. */
.remark { min-height: 5.6em }

/* There can be a third, in a season whose finished eggs weren't all weighed to the end. */
.remark.roomy { min-height: 8.4em }
