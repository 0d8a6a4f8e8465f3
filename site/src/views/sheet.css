.sheet {
  display: grid;
  grid-template-columns: minmax(0, 1fr);
  gap: 1.75rem;
  padding: clamp(1.25rem, 4vw, 3rem);
  border: 1px solid var(--border);
  border-radius: 3px;
  background: var(--card);
  box-shadow: 0 1px 2px #0001, 0 12px 32px -16px #0004;
  font-family: var(--font-serif);
  overflow-wrap: anywhere;
}

header { margin: 0; padding-bottom: 0.75rem; border-bottom: 2px solid var(--agreed) }
h2 { margin: 0; font-size: 1.9rem }
p { margin: 0 }
header p, .source, footer { color: var(--muted-foreground) }

blockquote {
  margin: 0 0 0.6rem;
  padding: 0;
  border: 0;
  color: inherit;
  font-size: 1.3rem;
  line-height: 1.7;
  white-space: pre-line;
}

del { color: var(--withdrawn) }
.acknowledgment { font-style: italic }

dl {
  display: grid;
  grid-template-columns: fit-content(50%) 1fr;
  gap: 0.2rem 1.5rem;
  margin: 0.9rem 0 0;
  padding: 0.7rem 1rem;
  border-left: 3px solid var(--border);
  background: color-mix(in srgb, var(--muted) 50%, transparent);
  font-size: 1.05rem;
  break-inside: avoid;
}

dt { color: inherit; font-size: inherit; font-weight: 700 }
dd { margin: 0 }

footer { margin: 0; padding-top: 0.75rem; border-top: 1px solid var(--border); font-size: 0.9rem }

@media print {
  .sheet { padding: 0; border: 0; background: none; box-shadow: none }
}
