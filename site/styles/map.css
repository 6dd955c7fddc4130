.panel.map {
  --land: light-dark(#f1f5e9, #17231f);
  gap: 4px;
  padding-block: 10px 8px;
  background: var(--land);

  > svg { width: 100%; max-width: 420px; margin-inline: auto; overflow: visible }
  .tint-0 { --tint: light-dark(#8dbbd6, #4b7c99) }
}

.bed { fill: none; stroke: var(--water); stroke-dasharray: 2 3 }

.landmark {
  cursor: pointer;

  circle, .basin { fill: var(--sheet) }

  circle, .wall {
    stroke: var(--ink);
    stroke-width: 2;
    stroke-linejoin: round;
    stroke-linecap: round;
  }

  .wall { fill: none }
  .lake { fill: var(--water) }
  .house { fill: var(--ink) }

  text {
    font-size: 12px;
    font-weight: 600;
    fill: var(--ink);
    stroke: var(--land);
    stroke-width: 3;
    paint-order: stroke;
  }

  .faces-left { text-anchor: end }

  &.flooded {
    circle { fill: var(--flood); stroke: var(--flood); stroke-width: 10; stroke-opacity: 0.3 }
    .house { fill: var(--sheet) }
    text { fill: var(--flood) }
  }
}

.player {
  display: grid;
  grid-template-columns: auto minmax(0, 1fr) 5.2em;
  align-items: center;
  gap: 8px;

  b { text-align: right; font-size: 13px; white-space: nowrap }
}
