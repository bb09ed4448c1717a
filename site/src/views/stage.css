.stage { position: relative; overflow: hidden; border-radius: 0.75rem; background: #1b2f4b }
canvas { display: block; width: 100%; height: auto }
