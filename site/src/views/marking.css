.marking { padding-top: 0.8rem; border-top: 1px solid var(--border) }
h3 { margin: 0 0 0.4rem; color: var(--muted-foreground); font-size: 0.8rem; font-weight: 600 }

.tools { display: grid; grid-template-columns: 1fr 1fr; gap: 0.4rem }
.tools button { justify-content: start }
