.panel {
  display: grid;
  grid-template-columns: minmax(0, 1fr);
  align-content: start;
  gap: 10px;
  padding: 12px 14px;

  h2 { margin: 0; font-size: 15px; color: var(--ink); overflow-wrap: anywhere }
  p, dl, dd, ul { margin: 0 }
  p.muted { font-size: 12px }
}

.summaries {
  display: grid;
  grid-template-columns: repeat(auto-fit, minmax(min(380px, 100%), 1fr));
  gap: 14px;
}

.verdict {
  display: flex;
  flex: 1 1 250px;
  align-items: center;
  gap: 6px;
  min-width: 0;
  margin: 0;
  font-weight: 600;
  color: var(--safe);

  &.flooded { color: var(--flood) }
  span { overflow: hidden; text-overflow: ellipsis; white-space: nowrap }
}

.warnings {
  dl {
    display: grid;
    grid-template-columns: fit-content(40%) 1fr;
    align-items: baseline;
    gap: 6px 14px;
  }

  dt { font-weight: 600; color: var(--foreground); overflow-wrap: anywhere }
  dd { display: flex; flex-wrap: wrap; gap: 4px }
  .notices { flex-direction: column }
}

.flood-hours {
  padding: 1px 8px;
  border-radius: 6px;
  font-weight: 600;
  color: var(--flood);
  background: color-mix(in srgb, var(--flood) 10%, transparent);
}

.split-bar {
  display: flex;
  height: 12px;
  overflow: hidden;
  border-radius: 4px;

  i { background: var(--tint) }
}

.swatch {
  display: inline-block;
  width: 10px;
  height: 10px;
  margin-right: 6px;
  border-radius: 3px;
  background: var(--tint);
}

.account {
  .stored { --tint: light-dark(#1f5f86, #3f86b3) }
  .moving { --tint: #6cc7dc }
  .gone { --tint: light-dark(#b6c0c4, #5b6a72) }
  dl { display: grid; grid-template-columns: repeat(auto-fit, minmax(122px, 1fr)); gap: 6px }
  dl > div { display: block }
  dt { font-size: 12px }
  dd { font-weight: 600 }
}

.inspector > header {
  display: flex;
  align-items: center;
  justify-content: space-between;
  margin: -4px -6px -4px 0;
}

.headline {
  display: flex;
  flex-wrap: wrap;
  align-items: baseline;
  gap: 0 10px;

  b { font-size: 24px; line-height: 1.1 }
}

.shares { display: grid; gap: 3px; padding: 0; list-style: none; font-size: 12px }

.share {
  display: grid;
  grid-template-columns: 1fr auto 40px;
  gap: 6px;

  .muted { text-align: right; font-weight: 400 }
}

.traced {
  margin: 0 -6px 4px;
  padding: 6px;
  border-radius: 8px;
  background: color-mix(in srgb, var(--tint) 14%, transparent);

  .share { font-size: 14px; font-weight: 650 }
}

.departures {
  display: grid;
  grid-template-columns: 1fr 64px;
  align-items: center;
  gap: 6px;
  padding-left: 16px;

  svg { width: 100%; height: 28px; fill: var(--tint) }
}

.fields {
  display: grid;
  grid-auto-flow: column;
  grid-auto-columns: minmax(0, 1fr);
  align-items: end;
  gap: 8px;
}

.wide-first { grid-template-columns: minmax(0, 1.6fr) }
.buttons { display: flex; flex-wrap: wrap; gap: 6px }

.inspector {
  outline-offset: -2px;

  label { gap: 2px; margin: 0; font-size: 12px; color: var(--muted-foreground) }
  input, select, textarea { width: 100%; min-width: 0; font-size: 14px; color: var(--foreground) }
  :invalid { border-color: var(--flood) }
}

.sketch {
  height: 96px;
  margin-top: 4px;
  outline: 1px solid var(--rule);
  cursor: crosshair;
  touch-action: none;
  user-select: none;
}

.weekdays { display: flex; font-size: 10px; text-align: center; color: var(--muted-foreground) }
.weekdays span { flex: 1 }
#inflow-figures { min-height: 0 }

.help {
  width: min(36rem, 100% - 2rem);

  header { display: flex; align-items: center; justify-content: space-between }
}
