.coverage {
  display: grid;
  grid-template-columns: 1fr auto;
  gap: 0.2rem 0.5rem;
  width: 100%;
  font-size: 0.85rem;
  text-align: start;
}

.share {
  grid-area: 1 / 2;
  color: var(--muted-foreground);
  font-variant-numeric: tabular-nums;
}

.strand {
  display: flex;
  grid-column: 1 / -1;
  gap: 2px;
  height: 0.5rem;
  overflow: hidden;
  border-radius: 0.25rem;
}

/* A single word still shows in a long interview. */
.strand > span { flex-basis: 2px; background: var(--consent-fill) }
