section { display: grid; grid-template-columns: minmax(0, 1fr); gap: 0.75rem; margin: 0; padding-bottom: 1rem; border-bottom: 1px solid var(--border) }

ul { display: grid; gap: 1rem; margin: 0; padding: 0; list-style: none }
li { margin: 0; padding-left: 0.75rem; border-left: 3px solid var(--chosen) }

p { margin: 0.15rem 0 0; font-size: 0.92rem }
.change, .first { font: 1.05rem var(--font-serif); white-space: pre-wrap }

/* A line through the old words would hide whether they had macrons. */
del { color: var(--muted-foreground); text-decoration: none }
ins { text-decoration: none }
small { display: block; color: var(--muted-foreground) }
