.guide { display: grid; gap: 1rem }
p { margin: 0 }

dl { display: grid; grid-template-columns: auto 1fr; gap: 0.4rem 1rem; align-items: center; margin: 0 }
dt { padding-inline: 0.4rem; border-inline: 3px solid transparent; color: inherit; font: 1.15rem var(--font-serif) }
dd { margin: 0; color: var(--muted-foreground) }

.silent { color: var(--faint); text-decoration: underline dotted 1.5px; text-underline-offset: 0.3em }
.withdrawn { color: var(--withdrawn); text-decoration: line-through 1px }
.protected { border-color: var(--whole); background: color-mix(in srgb, var(--whole) 11%, transparent) }
.phrase { font-weight: 700 }

.contact { padding-top: 1rem; border-top: 1px solid var(--border) }
.contact small { display: block; color: var(--muted-foreground) }
