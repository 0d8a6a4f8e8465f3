aside {
  position: sticky;
  top: 4.5rem;
  max-height: calc(100dvh - 5.5rem);
  padding: 0.5rem 1.1rem 1rem;
  overflow-y: auto;
  overflow-wrap: anywhere;
}

.body { display: grid; grid-template-columns: minmax(0, 1fr); gap: 0.75rem; margin: 0; padding-top: 0.8rem }

.next { margin: 0.75rem 0 0; padding: 0.4rem 0.8rem; border-radius: var(--radius); background: var(--added) }

.summary { display: flex; align-items: center; justify-content: space-between }
.summary h2 { margin: 0; font-size: 1.2rem }

/* In one column, the panel rises over the foot of the text while there's a selection. */
@media (max-width: 60rem) {
  aside { position: static; max-height: none; margin-top: 1rem }
  aside.is-raised { position: sticky; top: auto; bottom: 4.25rem; max-height: 42dvh; box-shadow: 0 -4px 24px #0003 }

  /* It keeps out of the way until both ends are chosen. */
  aside:has(> .next) { padding: 0.5rem }
  aside:has(> .next):not(:has(:modal)) > :global(:not(.next)) { display: none }
  .next { margin: 0 }
}
