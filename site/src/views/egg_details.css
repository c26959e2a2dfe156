.sheet { width: min(30rem, 100vw); background: var(--shell); color: var(--ink) }

article { display: grid; grid-template-columns: minmax(0, 1fr); gap: 16px; align-content: start }
header { display: flex; align-items: center; gap: 14px }
hgroup { flex: 1 }
h2 { font-size: 1.7rem }
h3 { font-size: 13px; font-weight: 600 }
.swatch { width: 40px; height: 52px }

.story { padding: 10px 14px; border-radius: 10px; background: var(--sand) }
.portrait { height: 280px }

dl { display: grid; grid-template-columns: auto 1fr; gap: 0; margin: 0 }
dt, dd { margin: 0; padding-block: 6px; border-top: 1px solid var(--rule); font-size: inherit }
dt { color: var(--muted-foreground) }
dd { text-align: right; overflow-wrap: anywhere }
