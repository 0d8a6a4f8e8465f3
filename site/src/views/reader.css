h1 { font-size: 2rem; overflow-wrap: anywhere }

.desk { display: grid; grid-template-columns: minmax(0, 1fr) 25rem; gap: 1.25rem; align-items: start }
.text { display: grid; grid-template-columns: minmax(0, 1fr); gap: 0.75rem }

.uses { display: grid; grid-template-columns: repeat(auto-fit, minmax(8.5rem, 1fr)); gap: 0.5rem }
.uses button { padding: 0.55rem 0.75rem 0.7rem; border: 1px solid var(--border); border-radius: var(--radius) }
.uses button:hover { background: var(--card) }

.uses button[aria-pressed="true"] {
  border-color: var(--primary);
  background: var(--card);
  box-shadow: 0 0 0 1px var(--primary);
  font-weight: 600;
}

aside {
  position: sticky;
  top: 4.5rem;
  display: grid;
  grid-template-columns: minmax(0, 1fr);
  gap: 0.8rem;
  max-height: calc(100dvh - 5.5rem);
  padding: 1rem 1.1rem;
  overflow-y: auto;
  overflow-wrap: anywhere;
}

.summary { display: flex; align-items: center; justify-content: space-between }
.summary h2 { margin: 0; font-size: 1.2rem }

/* In one column, the panel rises over the foot of the text while there's a selection. */
@media (max-width: 60rem) {
  .desk { display: block }
  aside { position: static; max-height: none; margin-top: 1rem }
  aside.is-raised { position: sticky; top: auto; bottom: 4.25rem; max-height: 42dvh; box-shadow: 0 -4px 24px #0003 }
}
