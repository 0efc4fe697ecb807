.handovers { margin: 0; padding: 0; max-width: 38rem; list-style: none }
li { display: grid; grid-template-columns: 1fr auto 1fr; align-items: center; gap: clamp(0.5rem, 2vw, 1.5rem); margin: 0; padding-block: 0.5rem }
li + li { border-top: 1px solid var(--border) }
.passing { display: flex; align-items: center; gap: 0 0.4rem; color: var(--muted-foreground) }
.who { display: grid; min-width: 0; line-height: 1.3; overflow-wrap: anywhere }
.who a { color: inherit; text-decoration: none }
.who a:hover { text-decoration: underline }
.who small { color: var(--muted-foreground) }

@media (max-width: 40rem) { .passing { flex-direction: column; line-height: 1.3 } }
