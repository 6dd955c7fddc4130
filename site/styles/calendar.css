.calendar { --head: 172px; overflow: clip; isolation: isolate }

.days {
  position: sticky;
  top: 0;
  z-index: 6;
  display: grid;
  grid-template-columns: var(--head) repeat(7, minmax(0, 1fr));
  background: var(--sheet);
  box-shadow: 0 1px var(--rule);
}

.day {
  padding-top: 6px;
  box-shadow: inset 1px 0 var(--rule);
  text-align: center;

  b { font-size: 13px; font-weight: 600 }
  span { display: flex; padding: 0 12.5% 2px; font-size: 10px; color: var(--muted-foreground) }
  i { flex: 1; font-style: normal }
}

.corner {
  align-content: center;
  padding-left: 12px;
  font-size: 13px;
  font-weight: 600;
  background: inherit;
}

.lanes { position: relative }
.overlay { position: absolute; inset: 0 0 0 var(--head); overflow: hidden; pointer-events: none }

.hour-line {
  position: absolute;
  z-index: 1;
  inset-block: 0;
  border-left: 1px solid var(--ink);
  opacity: 0.4;
}

.lane {
  display: grid;
  grid-template-columns: var(--head) minmax(0, 1fr);
  border-bottom: 1px solid var(--rule);
  background: var(--sheet);

  &:has(.gates) { background: var(--dam-lane) }
}

.lane-head {
  display: flex;
  flex-direction: column;
  align-items: start;
  gap: 2px;
  padding: 8px 10px 6px 12px;
  background: inherit;

  > * { max-width: 100% }
  small { font-size: 12px; color: var(--muted-foreground) }
  .onward { margin-top: auto }
  .onward, .place-name span { overflow: hidden; text-overflow: ellipsis; white-space: nowrap }
}

.place-name {
  display: flex;
  align-items: center;
  gap: 6px;
  min-height: 0;
  padding: 0;
  font-weight: 650;
  color: var(--ink);

  svg:last-child { width: 11px; opacity: 0.5 }
  &:hover span { text-decoration: underline }
}

.lane-head:has([aria-pressed="true"]) { box-shadow: inset 3px 0 var(--primary) }
.reading { font-size: 17px }

/* These marks are the key to a dam's chart. */
:is(.inflow-reading, .level-reading)::before {
  content: "";
  display: inline-block;
  width: 14px;
  margin-right: 6px;
  vertical-align: middle;
}

.inflow-reading::before { border-top: 2px dotted var(--water) }

.level-reading::before {
  height: 8px;
  border-top: 2px solid var(--water);
  background: color-mix(in srgb, var(--water) 22%, transparent);
}

.add-release {
  display: flex;
  align-items: center;
  gap: 6px;
  min-height: 0;
  padding: 0;
  font-size: 12px;
  color: var(--primary-text);
}

.charts { display: flex; flex-direction: column; user-select: none }

.plot {
  position: relative;
  flex: 1;
  background:
    linear-gradient(to right, var(--rule) 1px, transparent 0) 0 0 / calc(100% / 7) 100%,
    linear-gradient(to right, var(--faint-rule) 1px, transparent 0) 0 0 / calc(100% / 28) 100%;

  > * { position: absolute }
  > svg { inset: 0; width: 100%; height: 100% }
  polyline, polygon { vector-effect: non-scaling-stroke; stroke-linejoin: round }
  polyline { fill: none; pointer-events: none }
}

.axis { top: 1px; left: 5px; font-size: 10px; color: var(--muted-foreground); pointer-events: none }
.band { fill: var(--tint) }
.passing, .spilled { opacity: 0.55 }
.spill { fill: none; stroke: var(--ink); stroke-opacity: 0.7 }

.spill-label {
  translate: -50% -100%;
  font-size: 11px;
  font-weight: 650;
  line-height: 14px;
  color: var(--ink);
  pointer-events: none;
}

.total { stroke: var(--ink); stroke-width: 1.4 }
.arriving { stroke: var(--water); stroke-width: 1.4; stroke-dasharray: 2 3 }

.threshold, .limit {
  inset-inline: 0;
  border-top: 1px dashed;
  pointer-events: none;

  span { position: absolute; right: 6px; bottom: 0; font-size: 10px }
}

.threshold { color: var(--flood) }

/* A block or a spill may be behind the label. */
.limit {
  color: var(--ink);

  span {
    bottom: 1px;
    padding: 0 3px;
    border-radius: 4px;
    line-height: 13px;
    background: color-mix(in srgb, var(--dam-lane) 85%, transparent);
  }

  &.near-top span { top: 0; bottom: auto }
}

.spell {
  inset-block: 0;
  border-top: 3px solid var(--flood);
  background: color-mix(in srgb, var(--flood) 16%, transparent);
}

.flows { cursor: pointer; outline-offset: -2px }

.peak {
  z-index: 2;
  width: 22px;
  height: 22px;
  min-width: 0;
  min-height: 0;
  padding: 0;
  border-radius: 50%;
  background: none;
  translate: -50% -50%;

  &::before {
    content: "";
    position: absolute;
    inset: 6px;
    border: 2px solid var(--ink);
    border-radius: 50%;
    background: var(--sheet);
  }

  &:hover::before { inset: 4px }
  &[aria-pressed="true"]::before { background: var(--ink); box-shadow: 0 0 0 2px var(--sheet) }

  span {
    position: absolute;
    bottom: 17px;
    left: 50%;
    padding: 0 3px;
    border-radius: 4px;
    font-size: 11px;
    font-weight: 650;
    line-height: 13px;
    white-space: nowrap;
    color: var(--ink);
    background: color-mix(in srgb, var(--sheet) 85%, transparent);
  }
}

.ribbons {
  width: 100%;
  height: 100%;

  path, line { vector-effect: non-scaling-stroke }

  path {
    fill: var(--tint);
    fill-opacity: 0.18;
    stroke: color-mix(in srgb, var(--tint) 75%, var(--ink));
    stroke-opacity: 0.7;
  }

  line { stroke: color-mix(in srgb, var(--tint) 55%, var(--ink)); stroke-width: 4 }
}

.level {
  flex: none;

  /* The gap above the level is for the strip of safe starts. */
  > svg:not(.starts) {
    top: 7px;
    height: calc(100% - 7px);
    overflow: visible;
    box-shadow: 0 -1px var(--rule);
  }

  polygon { fill: var(--water); opacity: 0.22 }
  polyline { stroke: var(--water); stroke-width: 1.5 }
  .axis { top: auto; bottom: 1px }
}
