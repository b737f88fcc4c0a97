@import "stet/look";

@palette { color: #7b1e34; gray: warm }

:root {
  --font-heading: "Iowan Old Style", "Palatino Linotype", Palatino, Georgia, "Liberation Serif", serif;
  --radius: 0.5rem;
  --background: light-dark(#faf6ef, #1a1516);
  --card: light-dark(#fffdf9, #241d1e);
  --paper: #fffdf7;
  --fading: light-dark(#9a4a00, #f0a855);
  --missing: light-dark(#b3261e, #ff8f86);
}

/* Whatever draws a wine takes its color from one of these. */
.wine-sparkling { --wine: #e9dca8 }
.wine-white { --wine: #d3cf74 }
.wine-rose { --wine: #efa9a0 }
.wine-red { --wine: light-dark(#822239, #ad3a55) }
.wine-sweet { --wine: #e0a63c }

.dot {
  display: inline-block;
  flex: none;
  width: 0.75rem;
  height: 0.75rem;
  border-radius: 50%;
  background: var(--wine);
  box-shadow: inset 0 0 0 1px #0003;
}
.cards {
  display: grid;
  gap: 1rem;
  grid-template-columns: repeat(auto-fill, minmax(min(19rem, 100%), 1fr));
  outline: none;
}
.field-pairs {
  display: grid;
  gap: 1rem;
  grid-template-columns: repeat(2, minmax(0, 1fr));
  align-items: end;
}
.field-pairs label:has([role="combobox"]) { margin-bottom: -0.375rem }
.stats dd:first-of-type { font-family: var(--font-heading) }

h1, h2, h3 { font-family: var(--font-heading) }
h1 { font-size: 2.1rem; font-weight: 600; letter-spacing: -0.01em }
h2 { font-size: 1.35rem; font-weight: 600 }
h3 { font-size: 1.15rem; font-weight: 600 }
main section { display: block; border: 0; padding-block-start: 0 }
main section h2 { margin-bottom: 0.6rem }
td:has(.row-link) { padding-block: 0.45rem }
:root:has(:modal) { overflow: hidden }

/* tapping/messages.stet gives the messages their place, and they shrink to stay in it. */
.toasts { --toasts-inset: auto auto var(--offset) var(--left); display: flex; flex-direction: column }
.toasts.high { --toasts-inset: var(--offset) auto auto var(--left) }
.toast { min-height: 0; overflow: auto; align-items: safe center }

/* On a phone, a message is as wide as the rows, and Undo keeps out of their buttons' columns. */
@media (max-width: 45rem) {
  .toast button:not([aria-label]) { order: -1 }
}

@media print {
  :root { --background: #fff }
  .screen-only { display: none !important }
}
