.scoreboard { display: grid; gap: 0.35rem; padding: 0.5rem 1rem 0.6rem }
.figures { display: flex; flex-wrap: wrap; align-items: baseline; gap: 0 0.7rem }
.score { font: 700 2rem/1.15 var(--font-heading); font-variant-numeric: lining-nums tabular-nums }
.score, .best > .steady { white-space: nowrap }
.area { font-variant-numeric: tabular-nums }
.waste { margin-inline-start: auto; text-align: end }

/* Your Hallway's figures have a line to themselves, and its size keeps its place when there's no
   sofa, so that the controls below don't move. */
.hallway .waste { flex-basis: 100%; text-align: start }
.extent { height: 1lh; margin: 0 }

.records { display: grid; grid-auto-rows: 1fr }
.best { --gap: 0 0.4rem; font-size: 0.85rem }

.goals { display: flex; gap: 0.6rem; margin: 0; padding: 0; font-size: 0.8rem }
.goals li { display: flex; flex: 1; align-items: center; gap: 0.25rem; margin: 0; color: var(--muted-foreground) }
.bar { flex: 1; overflow: hidden; height: 0.5rem; border-radius: 1rem; background: var(--border) }
.bar span { display: block; height: 100%; background: var(--foam) }
.earned .star { fill: var(--foam); color: #a87400 }

@media (prefers-reduced-motion: no-preference) {
  .earned .star { animation: earn 0.6s }
}

@keyframes earn {
  40% { scale: 2.2; rotate: 20deg }
}
