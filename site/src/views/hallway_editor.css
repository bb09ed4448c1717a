.widths { display: grid; gap: 0.35rem; padding-block: 0.5rem 0.75rem }
.row { margin-inline-end: -0.5rem }
h2 { margin: 0; font-size: 1.1rem }
.fields { display: grid; grid-template-columns: repeat(3, minmax(0, 1fr)); gap: 0.6rem }
