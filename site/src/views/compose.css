.preview { user-select: none }

.gap {
  display: grid;
  gap: 0.2rem;
  justify-items: start;
  padding: 1.25rem;
  border: 1.5px dashed var(--withdrawn);
  border-radius: var(--radius);
  font-family: var(--font-sans);
}

.gap strong { color: var(--withdrawn) }

.extract { display: flex; flex: 1; gap: 0.5rem; align-items: center; justify-content: space-between }
.extract span { font: 1.05rem var(--font-serif) }

form { gap: 0.8rem }
