main {
  display: grid;
  grid-template-columns: minmax(0, 1fr);
  gap: 0.75rem;
  max-width: 84rem;
  margin-inline: auto;
  padding: 0.75rem 1.25rem 1.5rem;
}

header { display: flex; flex-wrap: wrap; align-items: center; gap: 0.5rem 1.25rem }
hgroup { flex: 1 1 16rem }
h1 { margin: 0; font-size: 1.7rem; line-height: 1.15 }
hgroup p { margin: 0 }

/* A tab with no stars keeps room for them, so that the titles line up. */
.corridor { display: grid; grid-template-rows: auto 0.9rem; line-height: 1.15; text-align: center }
.corridor small { color: light-dark(#a87400, var(--foam)) }

.workshop {
  display: grid;
  grid-template-columns: minmax(0, 7fr) minmax(0, 5fr);
  gap: 1rem;
  align-items: start;
  padding: 0;
}

.column { display: grid; grid-template-columns: minmax(0, 1fr); gap: 0.75rem }
.result { padding: 0 }

/* Your Hallway has a taller floor plan and one more panel. In a low window, the plan and the sofa's
   picture shrink to keep the controls in view, down to the sizes that fit a height of 50rem. */
@media (min-width: 56.01rem) {
  .tall {
    --window-height: max(100vh, 50rem);
    --panels-height: 40rem;
    --plan-width: calc((var(--window-height) - 15rem) * 640 / 560);
    --portrait-width: calc((var(--window-height) - var(--panels-height)) * 1040 / 540);
    grid-template-columns: min((100% - 1rem) * 7 / 12, var(--plan-width)) minmax(0, 1fr);
  }
}

@media (pointer: coarse) {
  .tall { --panels-height: 43rem }
}

/* In their usual corner, the toasts would cover the pose's fields and "Start over". Here they stay
   clear of the corridors' tabs too. */
@media (min-width: 56.01rem) {
  .notices { --toasts-inset: 0.6rem max(50%, 37rem) auto auto; max-width: calc(100vw - 37.6rem) }
}

@media (max-width: 56rem) {
  main { padding-inline: 0.6rem }
  header { gap: 0.25rem; align-items: start }
  hgroup { flex-basis: 0 }
  h1 { font-size: 1.45rem }
  .corridors { order: 1; width: 100%; justify-content: space-between; gap: 0.3rem }

  /* The controls stay next to the floor plan, and the finished sofa comes last. */
  .workshop { grid-template-columns: minmax(0, 1fr); gap: 0.75rem }
  .result { order: 1 }
}

/* Five titles only fit across a phone with a word to a line. */
@media (max-width: 34rem) {
  .corridor { width: min-content; padding-inline: 0.15rem; white-space: normal }
}
