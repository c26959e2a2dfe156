.axes { display: grid; padding: 8px 8px 22px 34px; font-size: 11px }
.field { position: relative }

.level { position: absolute; inset-inline: 0; border-top: 1px solid var(--rule) }
.level span { position: absolute; right: calc(100% + 6px); translate: 0 -55% }
.day { position: absolute; top: calc(100% + 5px); translate: -50%; white-space: nowrap }
.level, .day { color: var(--muted-foreground); user-select: none }

/* Each layer is painted by itself, so that moving a box doesn't repaint a thousand curves. */
.layer {
  position: absolute;
  inset: 0;
  width: 100%;
  height: 100%;
  pointer-events: none;
  will-change: transform;
}

.layer :global(polyline) { fill: none; stroke-linejoin: round; vector-effect: non-scaling-stroke }

.corridor-fill { fill: var(--corridor); opacity: 0.6 }
.corridor-glow { fill: none; stroke: var(--corridor); stroke-width: 5; vector-effect: non-scaling-stroke }
.corridor-edge { stroke: var(--ink); stroke-width: 1.5; stroke-dasharray: 5 4 }

.halo { stroke: var(--shell); stroke-width: 6 }
.trace, .forecast { stroke: var(--tone); stroke-width: 2.5; stroke-linecap: round }
.forecast { stroke-dasharray: 1 6 }
