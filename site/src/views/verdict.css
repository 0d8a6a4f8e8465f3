.verdict { display: grid; grid-template-columns: minmax(0, 1fr); gap: 0.7rem }

p { margin: 0; font-size: 0.92rem }

.notice {
  display: grid;
  grid-template-columns: auto minmax(0, 1fr);
  gap: 0.6rem;
  padding: 0.65rem 0.8rem;
  border-radius: var(--radius);
  background: color-mix(in srgb, var(--tone) 11%, transparent);
}

.notice :global(svg) { margin-top: 0.2rem; color: var(--tone) }
.notice strong { color: var(--tone) }
.widened { --tone: var(--whole) }
.cleared { --tone: var(--agreed) }
.held { --tone: var(--withdrawn) }

.asks { display: grid; gap: 0.6rem; margin: 0; padding: 0; list-style: none }
.asks li { display: grid; grid-template-columns: minmax(0, 1fr) auto; gap: 0.2rem 0.5rem; align-items: center }
.asks small { display: block; color: var(--muted-foreground) }
.asks q { grid-column: 1 / -1; font-family: var(--font-serif); font-size: 1.02rem }
