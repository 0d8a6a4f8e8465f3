.marking { padding-top: 0.8rem; border-top: 1px solid var(--border) }

.tools { display: flex; flex-wrap: wrap; gap: 0.4rem }
.tools button { flex: 1 1 auto; padding-inline: 0.5rem; font-size: 0.85rem }
.tools .withdraw { color: var(--withdrawn) }
