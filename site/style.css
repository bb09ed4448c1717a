@import "stet/look";

@palette { color: #17736f; gray: warm }

:root {
  --font-heading: "Iowan Old Style", "Palatino Linotype", Palatino, Georgia, serif;
  --foam: #e9b42c;
  --costliest: #e8432b;
}

html, body { background: light-dark(#f6f0e4, #0e0c0a) }

.panel { border: 1px solid var(--border); border-radius: 0.75rem; background: var(--card) }
:where(.panel) { padding: 0.75rem 1rem }
