.chart { flex: 1; min-height: 360px }

.curve { stroke: var(--tone); stroke-width: 1; stroke-opacity: 0.35 }
