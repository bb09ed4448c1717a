.scoreboard { display: grid; gap: 0.35rem; padding: 0.5rem 1rem 0.6rem }
.figures { display: flex; flex-wrap: wrap; align-items: baseline; gap: 0 0.7rem }
.score { font: 700 2rem/1.15 var(--font-heading); font-variant-numeric: lining-nums tabular-nums }
.waste { margin-inline-start: auto }
.best { --gap: 0 0.4rem; font-size: 0.85rem }
