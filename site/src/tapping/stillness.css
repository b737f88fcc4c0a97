/* The browser has no reason to scroll the page. */
main.pinned { overflow-anchor: none }

/* Nothing above the rows or inside them can move a button. */
.pinned-section { position: absolute; margin: 0; background: var(--background) }
.pinned-words { overflow-y: clip }
.pinned-buttons { justify-content: end }
