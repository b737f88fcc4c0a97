/* The browser has no reason to scroll the page. */
main.pinned { min-height: var(--height); overflow-anchor: none }

/* Nothing above the rows or inside them can move a button. */
.pinned-section {
  position: absolute;
  left: var(--left);
  top: var(--top);
  width: var(--width);
  margin: 0;
  background: var(--background);
}
.pinned-words { height: var(--words-height); overflow-y: clip }
.pinned-buttons { width: var(--buttons-width); justify-content: end }
