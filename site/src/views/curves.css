.tools { display: flex; flex-wrap: wrap; gap: 2px }

.chart { height: clamp(300px, 43vh, 560px) }

.faint {
  fill: none;
  stroke: var(--ink);
  stroke-opacity: 0.4;
  opacity: 0.14;
  vector-effect: non-scaling-stroke;
}

.curve { stroke: var(--tone); stroke-width: 1 }
