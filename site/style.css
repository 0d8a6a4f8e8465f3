@import "stet/look";

@palette { color: #1d6a55; gray: warm }

/* These colors mean the same thing on every screen. Each view's own styles are beside its code. */
:root {
  --font-serif: Charter, "Iowan Old Style", Cambria, "Noto Serif", "Liberation Serif", serif;
  --font-heading: var(--font-serif);
  --font-size: 15px;
  --radius: 0.6rem;
  --background: light-dark(#f8f5ee, #171a18);
  --card: light-dark(#fffefb, #202522);
  --agreed: light-dark(#23795f, #62c3a2);
  --silent: light-dark(#c9c2b3, #5b605a);
  --faint: light-dark(#736d61, #9aa098);
  --withdrawn: light-dark(#b23a26, #f29380);
  --whole: light-dark(#55479b, #bdb2f5);
  --chosen: light-dark(#fbdc86, #66521a);
  --added: light-dark(#fdf0c8, #3d3620);
}

[data-consent="agreed"] { --consent-fill: var(--agreed) }
[data-consent="withdrawn"] { --consent-fill: var(--withdrawn) }
[data-consent="silent"] {
  --consent-fill: repeating-linear-gradient(120deg, var(--silent) 0 2px, transparent 2px 5px);
}

h2 { font-family: var(--font-serif) }

.brand { font-family: var(--font-serif); font-size: 1.15rem }

dialog:has(> form) { width: min(36rem, 100vw - 2rem) }
