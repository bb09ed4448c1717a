/* app.css decides the plan's width. */
.stage {
  container-type: inline-size;
  position: relative;
  overflow: hidden;
  width: var(--plan-width);
  margin-inline: auto;
  border-radius: 0.75rem;
  background: #1b2f4b;
}

canvas { display: block; width: 100%; height: auto; outline: none; touch-action: pinch-zoom }
.can-grab { cursor: grab }
.grabbing { cursor: grabbing }

.hint {
  position: absolute;
  top: 40%;
  left: 6%;
  width: 50%;
  margin: 0;
  color: #dbe6f5;
  font: min(clamp(0.8rem, 2.4vw, 1.3rem), 4.2cqw) / 1.4 var(--font-heading);
  pointer-events: none;
}

.hint strong { color: #f7c948 }

/* Every corridor leaves this corner of the plan empty. */
ul {
  position: absolute;
  bottom: 0.8rem;
  left: 1rem;
  display: grid;
  gap: 0.1rem 0.9rem;
  margin: 0;
  padding: 0;
  color: #dbe6f5;
  font-size: 0.8rem;
  pointer-events: none;
}

li { display: flex; align-items: center; gap: 0.45rem; margin: 0 }
i { width: 0.75rem; height: 0.75rem; border-radius: 3px }
.dashed { border: 1.5px dashed }

.origin { position: absolute; top: 0.5rem; right: 0.8rem; margin: 0; color: #f7c948; font-weight: 700; pointer-events: none }

/* In one column the scoreboard is out of sight, so the score is repeated here. */
.tally { display: none; position: absolute; top: 0; left: 0.6rem; margin: 0; color: white; font-weight: 700; pointer-events: none }

@media (max-width: 56rem) {
  .tally { display: block }
}

/* A phone, either way up. `fitting_radius` in stage.stet enlarges the handles there too. */
@media (max-width: 34rem), (max-height: 30rem) {
  ul { bottom: 0.3rem; left: 0.6rem; gap: 0; font-size: min(0.68rem, 4cqw); line-height: 1.25 }
  i { width: 0.6rem; height: 0.6rem }
  .origin { top: 0.15rem; right: 0.6rem; font-size: min(0.8rem, 4.2cqw) }
  .hint { top: 37%; left: 0.6rem; width: 60% }
}
