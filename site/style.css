@import "stet/look";

@palette { color: #1d6a55; gray: warm }

/* These colors mean the same thing on every screen. Each view's own styles are beside its code. */
:root {
  --font-serif: Charter, "Iowan Old Style", Cambria, "Noto Serif", "Liberation Serif", serif;
  --font-heading: var(--font-serif);
  --font-size: 15px;
  --radius: 0.6rem;
  --background: light-dark(#f8f5ee, #171a18);
  --card: light-dark(#fffefb, #202522);
  --agreed: light-dark(#23795f, #62c3a2);
  --silent: light-dark(#c9c2b3, #5b605a);
  --faint: light-dark(#736d61, #9aa098);
  --withdrawn: light-dark(#b23a26, #f29380);
  --whole: light-dark(#55479b, #bdb2f5);
  --chosen: light-dark(#fbdc86, #66521a);
  --added: light-dark(#fdf0c8, #3d3620);
}

[data-consent="agreed"] { --consent-fill: var(--agreed) }
[data-consent="withdrawn"] { --consent-fill: var(--withdrawn) }
[data-consent="silent"] {
  --consent-fill: repeating-linear-gradient(120deg, var(--silent) 0 2px, transparent 2px 5px);
}

h2 { font-family: var(--font-serif) }
h3 { margin: 0 0 0.3rem; color: var(--muted-foreground); font-size: 0.8rem; font-weight: 600 }
form > :is(h2, p) { margin: 0 }

.brand { font-family: var(--font-serif); font-size: 1.15rem }

dialog:has(> form) { width: min(36rem, 100vw - 2rem) }

/* A sheet with a panel beside it. On a narrow screen the panel comes first. */
.beside { display: flex; flex-direction: column-reverse; gap: 1.25rem; overflow-wrap: anywhere }

@media screen and (min-width: 60rem) {
  .beside { display: grid; grid-template-columns: minmax(0, 1fr) 25rem; align-items: start }
}

/* Printing is a release, so nothing prints but a handout that's on record and still agreed. */
@media print {
  :root { --background: white }
  body :not(.printable, .printable *, :has(.printable)) { display: none !important }
  body:not(:has(.printable))::before { content: "Only a handout that’s issued and still agreed can be printed." }
}
