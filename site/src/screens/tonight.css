aside {
  margin-block: 1.5rem;
  display: flex;
  flex-wrap: wrap;
  gap: 0.4rem 0.75rem;
  align-items: center;
  padding: 0.8rem 1.1rem;
  border-radius: var(--radius);
  background: color-mix(in srgb, var(--fading) 11%, var(--card));
}
aside p { flex: 1 1 16rem; max-width: none; margin: 0 }
aside :global(svg) { color: var(--fading) }

.service {
  display: grid;
  gap: 2.5rem;
  grid-template-columns: minmax(0, 1fr) 22rem;
  align-items: start;
}
.beside { display: grid; gap: 2.5rem; grid-template-columns: minmax(0, 1fr) }
section > header {
  margin: 0;
  display: flex;
  gap: 1rem;
  justify-content: space-between;
  align-items: start;
}
input[type="search"] { flex: none; width: 11rem; margin-top: -0.25rem }
.offers { list-style: none; margin: 0; padding: 0; outline: none }
.offers li {
  display: flex;
  flex-wrap: wrap;
  gap: 0.4rem 0.75rem;
  align-items: center;
  padding-block: 0.6rem;
  border-top: 1px solid var(--border);
}
.what { flex: 1 1 14rem; min-width: 0; overflow-wrap: anywhere }
.what small { display: block; color: var(--muted-foreground) }
.buttons { display: flex; gap: 0.4rem; margin-inline-start: auto }
.buttons > :global(*) { flex: none }

@media (max-width: 70rem) {
  .service { grid-template-columns: minmax(0, 1fr) }
}
