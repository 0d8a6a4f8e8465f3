ul { display: grid; gap: 0.35rem; margin: 0; padding: 0; list-style: none }
li { display: flex; gap: 0.75rem; align-items: center; justify-content: space-between }
li :global(.badge) { flex: none }
small { display: block; color: var(--muted-foreground) }
