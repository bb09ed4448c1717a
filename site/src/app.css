main {
  display: grid;
  grid-template-columns: minmax(0, 1fr);
  gap: 0.75rem;
  max-width: 84rem;
  margin-inline: auto;
  padding: 0.75rem 1.25rem 1.5rem;
}

header { display: flex; flex-wrap: wrap; align-items: center; gap: 0.5rem 1.25rem }
hgroup { flex: 1 1 16rem }
h1 { margin: 0; font-size: 1.7rem; line-height: 1.15 }
hgroup p { margin: 0 }

/* A tab with no stars keeps room for them, so that the titles line up. */
.corridor { display: grid; grid-template-rows: auto 0.9rem; line-height: 1.15; text-align: center }
.corridor small { color: light-dark(#a87400, var(--foam)) }

.workshop {
  display: grid;
  grid-template-columns: minmax(0, 7fr) minmax(0, 5fr);
  gap: 1rem;
  align-items: start;
  padding: 0;
}

.column { display: grid; grid-template-columns: minmax(0, 1fr); gap: 0.75rem }
.result { padding: 0 }

/* The next three rules decide the sizes of the floor plan and the sofa's picture, and nothing else
   does. app.stet gives each one's shape, which is its width divided by its height.

   One finger on the plan drags, and never scrolls. So the plan fits its column and the window, and
   leaves a thumb's room on both sides: above and below it if it can, and otherwise beside it. */
.workshop {
  --thumb-room: 8rem;
  --with-room-below: calc((100svh - var(--thumb-room)) * var(--plan-shape));
  --with-room-beside: min((100svh - 0.5rem) * var(--plan-shape), 100vw - var(--thumb-room));
  --plan-width: min(100%, max(var(--with-room-below), var(--with-room-beside)));
}

/* Your Hallway has a taller plan and one more panel. In two columns, the plan and the picture take
   the height that the header and the rest of their column leave, to keep the controls in view. They
   stop shrinking at a window of 50rem, which is 800 px. */
@media (min-width: 56.01rem) {
  .hallway {
    --window-height: max(100vh, 50rem);
    --height-around-plan: 15rem;
    --height-around-portrait: 40rem;
    --usual-column: calc((100% - 1rem) * 7 / 12);
    --low-column: calc((var(--window-height) - var(--height-around-plan)) * var(--plan-shape));
    --portrait-width: calc((var(--window-height) - var(--height-around-portrait)) * var(--portrait-shape));
    grid-template-columns: min(var(--usual-column), var(--low-column)) minmax(0, 1fr);
  }
}

/* A touch screen's buttons are taller. */
@media (pointer: coarse) {
  .hallway { --height-around-portrait: 43rem }
}

/* In their usual corner, the toasts would cover the pose's fields and "Start over". Here they stay
   clear of the corridors' tabs too. */
@media (min-width: 56.01rem) {
  .notices { --toasts-inset: 0.6rem max(50%, 37rem) auto auto; max-width: calc(100vw - 37.6rem) }
}

@media (max-width: 56rem) {
  main { padding-inline: 0.6rem }
  header { gap: 0.25rem; align-items: start }
  hgroup { flex-basis: 0 }
  h1 { font-size: 1.45rem }
  .corridors { order: 1; width: 100%; justify-content: space-between; gap: 0.3rem }

  /* The controls stay next to the floor plan, and the finished sofa comes last. */
  .workshop { grid-template-columns: minmax(0, 1fr); gap: 0.75rem }
  .result { order: 1 }
}

/* Five titles only fit across a phone with a word to a line. */
@media (max-width: 34rem) {
  .corridor { width: min-content; padding-inline: 0.15rem; white-space: normal }
}
