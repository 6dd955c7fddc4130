.gates { cursor: crosshair; touch-action: none }

/* A ribbon from another dam passes behind the blocks. */
.gates > * { z-index: 1 }

.invitation {
  inset: 0;
  display: grid;
  place-content: center;
  color: var(--muted-foreground);
  pointer-events: none;
}

.block {
  cursor: grab;
  outline: none;

  .given { fill: var(--tint) }

  .asked {
    fill: var(--tint);
    fill-opacity: 0.2;
    stroke: color-mix(in srgb, var(--tint) 70%, black);
  }

  &:is([aria-pressed="true"], :focus-visible) .asked { stroke: var(--ink); stroke-width: 2 }
}

.block-frame {
  inset-block: 0;
  pointer-events: none;

  &.selected { z-index: 2 }
  &:is(.selected, :hover) .handle::after { content: "" }

  /* A short block's label may lie on its fill, its hollow part or the limit's line. */
  &.short .block-label > :is(b, span) {
    justify-self: center;
    border-radius: 2px;
    color: var(--foreground);
    background: var(--dam-lane);
    box-shadow: 0 0 0 2px var(--dam-lane);
  }
}

.block-label {
  position: absolute;
  inset-inline: 0;
  container-type: inline-size;
  display: grid;
  place-content: center;
  text-align: center;
  line-height: 1.2;
  color: #1c1a22;

  span { font-size: 11px; white-space: nowrap }
}

.block-tag {
  width: 14px;
  border-radius: 4px;
  translate: -50% -50%;
  font-size: 11px;
  line-height: 14px;
  text-align: center;
  color: #1c1a22;
  background: var(--tint);
  box-shadow: 0 0 0 1px color-mix(in srgb, var(--tint) 70%, black);
  pointer-events: none;
}

@container (width < 54px) {
  .block-label span { display: none }
}

/* The handles lie mostly outside the block, so that a small one can still be slid. */
.handle {
  position: absolute;
  pointer-events: auto;

  &::after {
    position: absolute;
    border: 1.5px solid var(--ink);
    border-radius: 3px;
    background: var(--sheet);
  }

  &.left, &.right { width: 9px; min-height: 8px; cursor: ew-resize }
  &:is(.left, .right)::after { top: calc(50% - 8px); width: 6px; height: 16px }
  &.left { left: -8px; &::after { right: -2px } }
  &.right { right: -8px; &::after { left: -2px } }
  &.upper { inset: -8px 0 auto; height: 9px; cursor: ns-resize }
  &.upper::after { left: calc(50% - 8px); bottom: -2px; width: 16px; height: 6px }
}

.start-safe { --tint: #35a86c }
.start-floods { --tint: light-dark(#f3b4b4, #8a3a3f) }
.start-falls_short { --tint: light-dark(#70675a, #cfc6b6) }
.start-cuts_steady { --tint: light-dark(#4a3fc4, #9d95ff) }
.start-too_late { --tint: light-dark(#d5d9db, #46525a) }
.plot > .starts { height: 7px; overflow: hidden; shape-rendering: crispEdges }
.starts rect { fill: var(--tint) }
.starts line { stroke: var(--ink); stroke-width: 3; vector-effect: non-scaling-stroke }

.advice {
  display: grid;
  justify-items: start;
  gap: 8px;
  padding: 10px;
  border-radius: 8px;
  background: var(--page);

  span { margin-right: 6px; white-space: nowrap }
}
