html, body { background: var(--page) }

.app {
  display: grid;
  grid-template-columns: minmax(0, 1fr) 350px;
  align-items: start;
  gap: 0 14px;
  padding: 0 16px 16px;
  font-variant-numeric: tabular-nums;
}

/* A toast may be about a field in the sidebar, and mustn't cover it. */
.toasts { --toasts-inset: auto 380px 16px auto }

.top {
  grid-column: 1 / -1;
  display: flex;
  flex-wrap: wrap;
  align-items: center;
  gap: 6px 16px;
  padding: 10px 0;

  h1 { display: flex; align-items: center; gap: 8px; margin: 0; font-size: 18px; color: var(--ink) }
}

.tagline {
  flex-basis: 100%;
  max-width: none;
  margin: -6px 0 0;
  font-size: 13px;
  color: var(--muted-foreground);
}

.tools {
  display: flex;
  flex-wrap: wrap;
  align-items: center;
  gap: 4px 2px;

  label {
    display: flex;
    align-items: center;
    gap: 6px;
    margin-right: 8px;
    white-space: nowrap;
    color: var(--muted-foreground);
  }
}

.next-day { margin-right: 8px }

main { display: grid; grid-template-columns: minmax(0, 1fr); gap: 14px }

aside {
  position: sticky;
  top: 8px;
  display: grid;
  grid-template-columns: minmax(0, 1fr);
  gap: 14px;
  max-height: calc(100dvh - 16px);
  overflow-y: auto;
}

.calendar, .panel { background: var(--sheet); border: 1px solid var(--rule); border-radius: 10px }

.carrying {
  display: flex;
  align-items: center;
  justify-content: space-between;
  gap: 12px;
  margin-bottom: -6px;
  padding: 4px 6px 4px 12px;
  border-radius: 10px;
  color: var(--ink);
  background: color-mix(in srgb, var(--water) 16%, transparent);

  p { margin: 0 }
  button { flex: none }
}
