.editor { display: grid; gap: 0.35rem; padding-block: 0.5rem }
.row { --gap: 0.1rem; margin-inline-end: -0.5rem }
.history { margin-inline-start: -0.5rem }
.history > div { display: flex; gap: var(--gap) }
h2 { margin: 0; font-size: 1.1rem }

.fields { display: grid; grid-template-columns: repeat(3, minmax(0, 1fr)); gap: 0.6rem }

/* A touch screen's larger buttons would otherwise take two lines on a phone. */
@media (max-width: 34rem) {
  .history .small { padding-inline: 0.45rem }
}
