.parts {
  display: grid;
  grid-template-columns: repeat(auto-fit, minmax(min(300px, 100%), 1fr));
  gap: 12px 32px;
}

.parts > div { display: grid; align-content: space-between; gap: 8px }

h3 { margin-top: 6px; font-size: 13px; font-weight: 600 }

.rate-columns { position: relative; display: flex; height: 150px; margin: 14px 0 20px 6px }
.shade { position: absolute; inset-block: 0; background: var(--corridor); opacity: 0.6 }

.column {
  position: relative;
  display: flex;
  flex: 1;
  flex-direction: column;
  justify-content: end;
  border-bottom: 1px solid var(--ink);
  font-size: 12px;
  text-align: center;
}

.column span { flex: none; margin-inline: 3px; border-radius: 3px 3px 0 0; background: var(--hatched) }
.column small { position: absolute; top: calc(100% + 4px); translate: -50%; font-size: 11px }
.column small, .shaky b { color: var(--muted-foreground) }
.shaky b { font-style: italic; font-weight: 400 }

dl { display: flex; gap: 6px; margin: 0 }
dl div { display: block; flex: 1; padding: 7px 8px; border-radius: 10px; background: var(--sand) }
dt { color: inherit; font-size: 12px; font-weight: 600 }
dd { margin: 0; white-space: nowrap }
dd.note { font-size: 11px }
dd b { font: 700 1.5rem / 1.15 var(--font-heading) }
