p { margin: 0 }
.held { user-select: none }
.advice { display: grid; gap: 0.4rem }
.advice strong { color: var(--withdrawn) }

.sources { padding-top: 0.8rem; border-top: 1px solid var(--border) }
.sources h2 { margin: 0 0 0.2rem; color: var(--muted-foreground); font: 600 0.8rem var(--font-sans) }
