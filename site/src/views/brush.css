.brush {
  position: absolute;
  inset: 0;
  outline: none;
  cursor: crosshair;
  touch-action: none;
  user-select: none;
}

/* An outline takes no room, so a frame's edges are exactly its box's. */
.frame {
  position: absolute;
  outline: 1.5px solid var(--ink);
  outline-offset: 0;
  background: color-mix(in srgb, var(--shell) 22%, transparent);
  cursor: move;
}

.frame:focus-visible { outline: 3px solid var(--ring) }

.tag {
  position: absolute;
  bottom: calc(100% + 6px);
  left: -2px;
  display: flex;
  gap: 6px;
  padding: 2px 6px;
  border-radius: 5px;
  background: var(--ink);
  color: var(--shell);
  white-space: nowrap;
}

.on-right .tag { right: -2px; left: auto }
.at-top .tag { top: 8px; bottom: auto }

/* A box shows just its number until it's in use, so that several tags don't hide the curves. */
.frame:not(:hover, :focus, :last-child) .tag span { display: none }

.handle { --reach: 10px; position: absolute; inset: calc(var(--reach) / -2) }
.left, .top_left, .bottom_left { right: auto; width: var(--reach) }
.right, .top_right, .bottom_right { left: auto; width: var(--reach) }
.top, .top_left, .top_right { bottom: auto; height: var(--reach) }
.bottom, .bottom_left, .bottom_right { top: auto; height: var(--reach) }

.left, .right { cursor: ew-resize }
.top, .bottom { cursor: ns-resize }
.top_left, .bottom_right { cursor: nwse-resize }
.top_right, .bottom_left { cursor: nesw-resize }

:is(.top_left, .top_right, .bottom_left, .bottom_right)::after {
  content: "";
  position: absolute;
  inset: calc(50% - 3.5px);
  border: 1.5px solid var(--ink);
  border-radius: 2px;
  background: var(--shell);
}

@media (pointer: coarse) {
  .handle { --reach: 20px }
}
