.welcome { align-items: end; justify-content: space-between; padding-top: 1rem }
.alert { max-width: none; margin-bottom: 1.25rem }
.welcome hgroup { max-width: 44rem }
.welcome h1 { font-size: clamp(1.8rem, 4vw, 2.7rem); line-height: 1.12; text-wrap: balance }
.welcome p { margin-top: 0.75rem; font-size: 1.1rem }

.shelf {
  display: grid;
  grid-template-columns: repeat(auto-fill, minmax(min(19rem, 100%), 1fr));
  gap: 1.25rem;
  padding: 0;
  list-style: none;
}

.card { position: relative; display: grid; gap: 1rem; align-content: space-between; margin: 0 }
.card:hover { border-color: var(--primary) }

.about { display: flex; flex-wrap: wrap; gap: 0.25rem 0.5rem; align-items: center; justify-content: space-between }
.about h2 { margin: 0; font-size: 1.35rem; overflow-wrap: anywhere }
.about a { color: inherit; text-decoration: none }

/* The title's link covers its whole card. */
.about a::after { content: ""; position: absolute; inset: 0 }

.speaker { display: flex; gap: 0.75rem; align-items: center }
.speaker small { display: block; color: var(--muted-foreground) }

.strands { display: grid; gap: 0.6rem }

.key { display: flex; flex-wrap: wrap; gap: 0.25rem 1.25rem; max-width: none; color: var(--muted-foreground); font-size: 0.9rem }
.key i { display: inline-block; width: 1.4rem; height: 0.5rem; margin-right: 0.4rem; border-radius: 0.25rem; background: var(--consent-fill) }
