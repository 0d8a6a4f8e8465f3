h2, figure { margin: 0 }

figure { padding: 0.6rem 0.9rem; border-radius: var(--radius); background: var(--added) }
blockquote { margin: 0; padding: 0; border: 0; color: inherit; font: 1.1rem / 1.5 var(--font-serif); overflow-wrap: anywhere }
figcaption { margin: 0; color: var(--muted-foreground); font-size: 0.8rem }

.boxes { display: grid; grid-template-columns: repeat(auto-fit, minmax(13rem, 1fr)); gap: 0.5rem 1rem }
.boxes small { display: block; color: var(--muted-foreground) }
