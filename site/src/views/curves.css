.tools { display: flex; flex-wrap: wrap; gap: 2px }

.chart { height: clamp(330px, 40vh, 560px) }

.faint {
  fill: none;
  stroke: var(--ink);
  stroke-opacity: 0.4;
  opacity: 0.14;
  vector-effect: non-scaling-stroke;
}

.curve { stroke: var(--tone); stroke-width: 1 }

/* Curves start at the bottom left, so the top left corner is always free. */
.caption {
  position: absolute;
  top: 10px;
  left: 12px;
  display: grid;
  gap: 1px;
  max-width: min(20rem, 60%);
  padding: 8px 12px;
  border-radius: 10px;
  background: var(--sand);
  font-size: 13px;
}

.caption .swatch { vertical-align: -2px }

footer { display: flex; flex-wrap: wrap; justify-content: space-between; gap: 4px 12px }

.key { display: flex; align-items: center; gap: 6px }

.examples { display: flex; flex-wrap: wrap; align-items: center; gap: 5px }
.example { padding: 3px 9px; border: 1px solid var(--rule); border-radius: 2em; font-size: 12px }
.example:hover { background: var(--sand) }
.example[aria-pressed="true"] { background: var(--ink); color: var(--shell) }

@media (width < 720px) {
  .caption { top: 4px; left: 4px; padding: 6px 8px; font-size: 12px }
}
