.timeline {
  display: grid;
  grid-template-columns: auto minmax(0, 1fr);
  gap: 0.3rem 1.5rem;
  padding-inline-end: 1.9rem;
}

.play { grid-row: span 2; flex-direction: column; gap: 0.2rem; width: 4rem; height: auto; padding: 0 }

.track { position: relative; border-bottom: 2px solid var(--border) }
.track:has(:focus-visible) { outline: 2px solid var(--ring); outline-offset: 3px }
.track svg { display: block; width: 100%; height: 3.75rem; fill: var(--foam) }
.costliest { fill: var(--costliest) }

/* The slider lies unseen over the chart, and the needle stands in for its thumb. */
.track input {
  position: absolute;
  inset: 0 -8px;
  width: calc(100% + 16px);
  max-width: none;
  height: 100%;
  margin: 0;
  opacity: 0;
  cursor: ew-resize;
}

.needle { position: absolute; top: 1.2rem; bottom: -6px; width: 2px; translate: -1px; background: var(--foreground) }

.stops { display: flex; justify-content: space-between }
.stops > div { display: flex; align-items: center; justify-content: center; width: 0 }
.stops small { white-space: nowrap }

.stops button {
  display: grid;
  flex: none;
  place-content: center;
  width: 1.75rem;
  height: 1.75rem;
  min-height: 0;
  border: 1.5px solid var(--foreground);
  border-radius: 50%;
  font-weight: 700;
}

.stops button[aria-pressed="true"] { background: var(--foreground); color: var(--card) }

/* With nine poses on a narrower chart, this would run into "Finish". */
@media (max-width: 70rem) {
  .lineup { display: none }
}

/* On a phone, nine poses need the panel's whole width, so Play goes above the chart. */
@media (max-width: 34rem) {
  .timeline { grid-template-columns: minmax(0, 1fr); padding: 0.5rem 0.6rem 0.75rem }
  .play { grid-area: 1 / 1; justify-self: end; flex-direction: row; width: 5.5rem; height: 2.25rem; min-height: 0 }
  .track { grid-area: 1 / 1; pointer-events: none }
  .track small { display: block; line-height: 2.5rem }
  .track input { top: 2.5rem; height: calc(100% - 2.5rem); pointer-events: auto }
  .needle { top: 2.5rem }
  .stops button { width: min(1.75rem, 7.7vw); height: min(1.75rem, 7.7vw); min-width: 0 }
  .stops small { display: none }
}
