.stage { position: relative; overflow: hidden; border-radius: 0.75rem; background: #1b2f4b }
canvas { display: block; width: 100%; height: auto; outline: none; touch-action: none }
.can-grab { cursor: grab }
.grabbing { cursor: grabbing }

.hint {
  position: absolute;
  top: 40%;
  left: 6%;
  width: 50%;
  margin: 0;
  color: #dbe6f5;
  font: clamp(0.8rem, 2.4vw, 1.3rem) / 1.4 var(--font-heading);
  pointer-events: none;
}

.hint strong { color: #f7c948 }

/* Every corridor leaves this corner of the plan empty. */
ul {
  position: absolute;
  bottom: 0.8rem;
  left: 1rem;
  display: grid;
  gap: 0.1rem 0.9rem;
  margin: 0;
  padding: 0;
  color: #dbe6f5;
  font-size: 0.8rem;
  pointer-events: none;
}

li { display: flex; align-items: center; gap: 0.45rem; margin: 0 }
i { width: 0.75rem; height: 0.75rem; border-radius: 3px }
.dashed { border: 1.5px dashed }

@media (max-width: 34rem) {
  ul { position: static; display: flex; flex-wrap: wrap; padding: 0.4rem 0.7rem; font-size: 0.72rem }
}
