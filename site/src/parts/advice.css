.advice {
  padding-top: 1rem;
  display: grid;
  gap: 2rem;
  grid-template-columns: repeat(auto-fit, minmax(16rem, 1fr));
}
h2 { display: flex; gap: 0.5rem; align-items: center }
.fading h2 :global(svg) { color: var(--fading) }
.glasses h2 :global(svg) { color: var(--primary-text) }
.gaps h2 :global(svg) { color: var(--missing) }
ul { list-style: none; margin: 0; padding: 0 }
li {
  margin: 0;
  padding-block: 0.65rem;
  border-top: 1px solid var(--border);
  overflow-wrap: anywhere;
}
li p { margin: 0.1rem 0 0; color: var(--muted-foreground) }
li button, li .badge { margin-top: 0.5rem }
