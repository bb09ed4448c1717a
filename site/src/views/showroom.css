.showroom {
  position: relative;
  border-radius: 0.7rem 0.7rem 0 0;
  background:
    radial-gradient(70% 90% at 42% 35%, #fff7e866, transparent),
    linear-gradient(#e3b9a0 0 38%, #f6ead9 38% 42%, #cdb08b 42%, #e2cca9);
}

/* app.css decides whether the picture has to shrink. */
canvas { display: block; width: 100%; max-width: var(--portrait-width, none); height: auto; margin-inline: auto }
p { position: absolute; inset: 55% 1rem auto; margin: 0; color: #3b2a18; font-weight: 600; text-align: center }

.swatches { position: absolute; top: 0.6rem; left: 0.7rem; display: flex; gap: 0.4rem }
.swatches button { width: 1.5rem; height: 1.5rem; min-width: 0; min-height: 0; border: 2px solid white; border-radius: 50% }
.swatches button[aria-pressed="true"] { box-shadow: 0 0 0 2px #14202f }
