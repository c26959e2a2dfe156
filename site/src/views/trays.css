/* Up to three cabinets share a row. */
.cabinets { display: grid; grid-template-columns: repeat(auto-fit, minmax(30%, 1fr)); gap: 8px }

@media (width < 720px) {
  .cabinets { grid-template-columns: minmax(0, 1fr) }
}

.cabinet { padding: 3px; border: 1px solid var(--rule); border-radius: 10px }

.incubator, .tray { display: grid; align-items: center; gap: 4px; width: 100%; padding: 2px 5px }
.incubator { grid-template-columns: 1fr auto; margin-bottom: 2px; background-color: var(--sand) }
.incubator > b { font-size: 13px; font-weight: 600 }
.incubator .score { display: flex; flex-direction: row-reverse; gap: 2px; padding-block: 3px }
.tray { grid-template-columns: minmax(1.6rem, auto) 1fr 2.4rem }
.passed-over { opacity: 0.45 }

.air { padding: 1px 5px 3px }
.air > * { white-space: nowrap }
.air b { color: var(--ink) }

.name { display: grid; justify-items: start }
.alarm { display: flex; align-items: center; gap: 1px; font-size: 11px; font-weight: 700; position: relative }
.alarm :global(svg) { width: 11px; height: 11px }

.score { display: grid; align-items: baseline; font-size: 13px; line-height: 1.2; text-align: right }
.score small { padding-right: 3px; color: var(--muted-foreground); font-size: 11px }

.eggs {
  width: 100%;
  height: auto;
  overflow: visible;
  padding-bottom: 1px;
  border-bottom: 2px solid color-mix(in srgb, var(--ink) 25%, transparent);
}

ellipse { fill: var(--rule); fill-opacity: 0.6 }
.counted { fill: var(--tone); fill-opacity: 1 }
.off-course { stroke: var(--ink); stroke-width: 2px; vector-effect: non-scaling-stroke }
