.tools { display: flex; flex-wrap: wrap; gap: 2px }

.chart { height: clamp(300px, 40vh, 560px) }

.faint {
  fill: none;
  stroke: var(--ink);
  stroke-opacity: 0.4;
  opacity: 0.14;
  vector-effect: non-scaling-stroke;
}

.curve { stroke: var(--tone); stroke-width: 1 }

/* Curves start at the bottom left, so the top left corner is always free. */
.caption {
  position: absolute;
  top: 10px;
  left: 12px;
  display: grid;
  gap: 1px;
  max-width: min(20rem, 55%);
  padding: 8px 12px;
  border-radius: 10px;
  background: var(--sand);
  font-size: 13px;
}

.caption .swatch { vertical-align: -2px }

.key { position: absolute; right: 4px; bottom: 6px; display: flex; align-items: center; gap: 6px }
.key span { width: 24px; height: 12px; border-block: 1.5px dashed var(--ink); background: var(--corridor) }

.questions { display: flex; flex-wrap: wrap; align-items: center; gap: 5px }
.question { padding: 3px 10px; border: 1px solid var(--rule); border-radius: 99px; font-size: 12px }
.question:hover { background: var(--sand) }
.question[aria-pressed="true"] { border-color: var(--ink); background: var(--ink); color: var(--shell) }
