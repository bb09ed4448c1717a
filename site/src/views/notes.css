.notes { display: grid; grid-template-columns: auto minmax(0, 1fr) auto; align-items: center; gap: 0.6rem 0.7rem }
p { display: grid; align-content: center; margin: 0; line-height: 1.35 }
small { color: var(--muted-foreground) }

.sign { display: grid; place-content: center; width: 2rem; height: 2rem; border-radius: 50%; background: #7ef0b4; color: #14202f }
.costliest { background: var(--costliest); color: white }

@media (max-width: 34rem) {
  .notes { grid-template-columns: minmax(0, 1fr) auto }
  .sign { display: none }
}
