/* With no room for a sidebar, the map goes last, and the selection is a sheet at the bottom. */
@media screen and (width < 1120px) {
  .app { grid-template-columns: minmax(0, 1fr); padding-inline: 8px }
  .app:has(.inspector) { padding-bottom: 40dvh }
  html { scroll-padding-bottom: 40dvh }
  aside { position: static; max-height: none; margin-top: 14px }
  .tagline { margin-top: 0 }
  .toasts { --toasts-inset: auto 16px 40dvh auto }

  .panel.inspector {
    position: fixed;
    inset: auto 0 0 auto;
    z-index: 10;
    width: min(100%, 440px);
    max-height: 38dvh;
    overflow-y: auto;
    border-radius: 14px 14px 0 0;
    box-shadow: 0 -4px 20px #0003;
  }

  /* The sheet may have opened over the block that's being dragged. */
  .app:has(.dragging) .inspector { opacity: 0.65 }
}

/* The week scrolls sideways under the places' names. */
@media screen and (width < 760px) {
  .calendar { --head: 122px; overflow-x: auto }
  .week { min-width: 680px }

  .lane-head, .corner {
    position: sticky;
    left: 0;
    z-index: 5;
    padding-inline: 6px 4px;
    box-shadow: 1px 0 var(--rule);
  }

  .corner, .lane-head small { font-size: 11px; white-space: nowrap }
  .place-name { gap: 3px; font-size: 13px }
  .reading { font-size: 15px }
  .day b { font-size: 12px }
  .tools { gap: 0; width: 100%; justify-content: space-between }

  .tools :is(button, input) {
    min-width: 0;
    width: auto;
    min-height: 36px;
    padding-inline: 5px;
    font-size: 13px;
  }

  /* The week has a row to itself. */
  .tools label, .tools .next-day { flex: 1 0 47% }
  .tools .next-day { margin: 0 0 0 8px }

  /* The date's label is left for screen readers. */
  .tools label { gap: 0; margin: 0; font-size: 0; input { flex: 1 } }
}
