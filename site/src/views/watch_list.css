svg { display: block; width: 96px; height: 38px; margin-block: -6px }

.band { fill: var(--corridor) }

polyline {
  fill: none;
  stroke: var(--incubating);
  stroke-width: 2;
  vector-effect: non-scaling-stroke;
}

.ahead { stroke-width: 1.5; stroke-dasharray: 2 2 }
