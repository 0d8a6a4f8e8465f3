.backups {
  display: flex;
  flex-wrap: wrap;
  gap: 0.75rem 2rem;
  align-items: center;
  justify-content: space-between;
  padding-top: 1.25rem;
  border-top: 1px solid var(--border);
}

.backups p { max-width: 33rem; margin: 0; color: var(--muted-foreground); font-size: 0.9rem }
.alert { display: flex; flex-wrap: wrap; gap: 0.5rem 1rem; align-items: center; justify-content: center }
