.notes { display: grid; grid-template-columns: auto minmax(0, 1fr) auto; align-items: center; gap: 0.6rem 0.7rem }
p { display: grid; margin: 0; line-height: 1.35 }
small { color: var(--muted-foreground) }

/* The note is as tall without its parts, so that the buttons below don't move as they come and go. */
.parts { line-height: 1.1rem }
#costliest:not(:has(.parts)) { padding-block: 0.55rem }

.sign { display: grid; place-content: center; width: 2rem; height: 2rem; border-radius: 50%; background: #7ef0b4; color: #14202f }
.costliest { background: var(--costliest); color: white }

/* A note may take three lines here, and its button mustn't move as the words change. */
@media (max-width: 34rem) {
  .notes { grid-template-columns: minmax(0, 1fr) auto; grid-template-rows: auto minmax(3.6rem, auto) }
  .sign { display: none }
}
