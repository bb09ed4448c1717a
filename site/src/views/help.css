.help { width: min(40rem, 100vw - 1.5rem) }
h2 { margin: 0 }
.keys { display: block; columns: 15rem; column-gap: 2rem }
.keys > :global(*) { break-inside: avoid }
