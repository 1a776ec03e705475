@import "stet/look";

@palette { color: #8a3a62; gray: warm }

:root {
  --font-heading: "Iowan Old Style", "Palatino Linotype", Palatino, Georgia, "Liberation Serif", serif;
  --radius: 10px;
}

body { background: var(--sidebar) }
h1 { font-size: 2.1rem; overflow-wrap: anywhere }
h2 { font-size: 1.35rem }
.brand { font: 700 1.2rem var(--font-heading); color: var(--primary-text) }
.account-link { display: flex; text-decoration: none }
main.wedding { max-width: 90rem }
.shell:has(> .wedding) > header { padding-inline: max(1rem, min(3vw, 2.5rem), 50% - 42.5rem) }

/* A seat's bars are drawn in its --mark, and its name in its --ink. None is red, which means late. */
.seat-1 { --mark: #9b6bb5; --ink: light-dark(#70408b, #d3b1e6) }
.seat-2 { --mark: #cf9236; --ink: light-dark(#83560c, #ecc383) }
.seat-3 { --mark: #4a8bc2; --ink: light-dark(#225f93, #a0c9ec) }
.seat-4 { --mark: #2f9c98; --ink: light-dark(#116a67, #87d6d2) }
.seat-5 { --mark: #7d9f4f; --ink: light-dark(#4c6a23, #bad695) }
.seat-6 { --mark: #a3826b; --ink: light-dark(#72533d, #d8bfad) }

@media print {
  .screen-only { display: none }
}

.sign-in { width: 100%; max-width: 24rem; margin-inline: auto }
.signed-out { visibility: hidden }
.sign-in-again { width: 26rem; border: 0; background: none; box-shadow: none }
.sign-in-again[open] { display: grid; gap: 1rem }
.sign-in-again > .row { order: -1 }
.sign-in-again::backdrop { background: var(--background) }
fieldset[name=code] { display: contents }
