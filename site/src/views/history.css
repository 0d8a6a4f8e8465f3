ol { display: grid; grid-template-columns: minmax(0, 1fr); gap: 1rem; margin: 0; padding: 0; list-style: none; outline: none }
ol > li { margin: 0; padding-left: 0.75rem; border-left: 3px solid var(--tone, var(--silent)) }

.agreement { --tone: var(--agreed) }
.withdrawal { --tone: var(--withdrawn) }
.whole { --tone: var(--whole) }

.lifted { --tone: var(--border); color: var(--muted-foreground) }
.lifted strong { text-decoration: line-through }

.head { display: flex; align-items: center; justify-content: space-between }
.words { font: 1.05rem var(--font-serif); text-align: start }
.words:hover { text-decoration: underline }

li > p { margin: 0.15rem 0 0; font-size: 0.92rem }
small { display: block; color: var(--muted-foreground) }
li > :global(.tracing) { margin-top: 0.5rem }
