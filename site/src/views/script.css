.script { padding: 1.25rem 1.5rem 1.25rem 0.5rem; user-select: none }

.line { display: grid; grid-template-columns: 2.5rem minmax(0, 1fr); column-gap: 0.4rem; padding-block: 0.3rem }

.line-number {
  height: 2.2rem;
  border-radius: 0.4rem;
  color: var(--muted-foreground);
  font-size: 0.8rem;
  text-align: center;
}

.line-number:hover { background: var(--muted) }

p { max-width: none; margin: 0; font: 1.3rem / 2.2rem var(--font-serif); overflow-wrap: anywhere; text-wrap: wrap }

.word { padding-block: 0.2rem; cursor: pointer; scroll-margin-block: 8rem; text-underline-offset: 0.3em }
.word:hover { background-color: light-dark(#f6ecd0, #45402c) }
.speaker { font-style: italic }
.phrase { font-weight: 700 }

.word[data-consent="silent"] {
  color: var(--faint);
  text-decoration: underline dotted 1.5px;
}

.word[data-consent="withdrawn"] { color: var(--withdrawn); text-decoration: line-through 1px }

.protected { background-color: color-mix(in srgb, var(--whole) 11%, transparent) }
.opens { padding-left: 0.3rem; border-left: 3px solid var(--whole) }
.closes { margin-right: 0.3rem; border-right: 3px solid var(--whole) }

.word.chosen { background-color: var(--chosen) }
.word.added { background: var(--added) }
.word:is(.chosen, .added)[data-consent="silent"] { color: light-dark(#575246, #d5d8d0) }

.notes { display: flex; grid-column: 2; flex-wrap: wrap; gap: 0 1rem }

.notes button {
  display: inline-flex;
  gap: 0.3rem;
  align-items: center;
  width: auto;
  color: var(--muted-foreground);
  font-size: 0.85rem;
}

.notes button.whole { color: var(--whole) }
.notes button:hover { text-decoration: underline }

@media (max-width: 40rem) {
  .script { padding: 0.75rem 0.75rem 0.75rem 0 }
  p { font-size: 1.15rem }
}
