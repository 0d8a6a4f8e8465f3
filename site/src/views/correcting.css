textarea { min-height: 4.5rem; max-height: 30dvh; font: 1.1rem / 1.5 var(--font-serif) }

.pair { display: grid; grid-template-columns: repeat(auto-fit, minmax(12rem, 1fr)); gap: 1rem }

.outlook { display: grid; gap: 0.35rem; overflow-wrap: anywhere }
.outlook > * { margin: 0 }
q { font: 1.1rem var(--font-serif) }

ul { display: grid; gap: 0.35rem; padding: 0; list-style: none }
small { display: block; color: var(--muted-foreground) }
