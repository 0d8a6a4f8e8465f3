h1 { font-size: 2rem; overflow-wrap: anywhere }

.desk { display: grid; grid-template-columns: minmax(0, 1fr) 25rem; gap: 1.25rem; align-items: start }
.text { display: grid; grid-template-columns: minmax(0, 1fr); gap: 0.75rem }

.uses { display: grid; grid-template-columns: repeat(auto-fit, minmax(8.5rem, 1fr)); gap: 0.5rem }
.uses button { padding: 0.55rem 0.75rem 0.7rem; border: 1px solid var(--border); border-radius: var(--radius) }
.uses button:hover { background: var(--card) }

.uses button[aria-pressed="true"] {
  border-color: var(--primary);
  background: var(--card);
  box-shadow: 0 0 0 1px var(--primary);
  font-weight: 600;
}

@media (max-width: 60rem) {
  .desk { display: block }
}
