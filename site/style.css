@import "stet/look";

@palette { color: #17736f; gray: warm }

:root {
  --font-heading: "Iowan Old Style", "Palatino Linotype", Palatino, Georgia, serif;
  --foam: #e9b42c;
  --costliest: #e8432b;
}

html, body { background: light-dark(#f6f0e4, #0e0c0a) }

.panel { border: 1px solid var(--border); border-radius: 0.75rem; background: var(--card) }
:where(.panel) { padding: 0.75rem 1rem }

/* Words that change mustn't move a control. So the first child of a `steady` takes no room of its
   own, and lies over an unseen copy of the longest that it can be. That's in `data-longest`, on the
   `steady` itself or on the parts of its second child. */
.steady { display: grid; font-variant-numeric: tabular-nums }
.steady > *, .steady::after { grid-area: 1 / 1 }
.steady > :first-child { contain: size }
[data-longest]::after { content: attr(data-longest); visibility: hidden }
