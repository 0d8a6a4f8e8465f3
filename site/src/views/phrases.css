a { font: 600 1.1rem var(--font-serif) }
.uses { display: inline-flex; flex-wrap: wrap; gap: 0.25rem }
small { display: block; color: var(--whole) }
