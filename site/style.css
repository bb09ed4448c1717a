@import "stet/look";

@palette { color: #17736f; gray: warm }

:root {
  --font-heading: "Iowan Old Style", "Palatino Linotype", Palatino, Georgia, serif;
  --foam: #e9b42c;
  --costliest: #e8432b;
}

html, body { background: light-dark(#f6f0e4, #0e0c0a) }

.panel { border: 1px solid var(--border); border-radius: 0.75rem; background: var(--card) }
:where(.panel) { padding: 0.75rem 1rem }

/* Words that change mustn't move a control. So a `steady` has two children, in the same place. The
   first has the words, and takes no room of its own. The second holds the room, with an unseen copy
   of the longest that they can be. That's in `data-longest`, so that it's no part of the text. */
.steady { display: grid; font-variant-numeric: tabular-nums }
.steady > * { grid-area: 1 / 1 }
.steady > :first-child { contain: size }
[data-longest]::after { content: attr(data-longest); visibility: hidden }
