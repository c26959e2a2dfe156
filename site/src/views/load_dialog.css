.load { width: min(38rem, 100vw - 2rem); max-width: none; background: var(--shell); color: var(--ink) }

article { display: grid; grid-template-columns: minmax(0, 1fr); gap: 12px }
header { display: flex; align-items: center; justify-content: space-between }
h2 { font-size: 1.5rem }
h3 { font-size: 13px; font-weight: 600 }

.refused {
  display: grid;
  gap: 6px;
  padding: 10px 14px;
  border-radius: 10px;
  background: color-mix(in srgb, var(--died-late) 12%, transparent);
  overflow-wrap: anywhere;
}

ul { margin: 0; padding-left: 1.2em; font-size: 13px }

dl { display: grid; grid-template-columns: auto 1fr; gap: 0; margin: 0; font-size: 13px }
dt, dd { margin: 0; padding-block: 5px; border-top: 1px solid var(--rule); font-size: inherit }
dt { padding-right: 16px; color: inherit; font-weight: 600 }
