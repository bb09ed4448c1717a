.stepper { display: grid; grid-template-columns: 1fr 1.5fr 1fr; gap: 2px }
.stepper small { grid-column: span 3 }
.stepper button, .stepper input { width: 100%; min-width: 0; padding-inline: 0 }
.stepper input { text-align: center; font-variant-numeric: tabular-nums }
