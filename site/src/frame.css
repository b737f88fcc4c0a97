.shell > header { background: #35101a; color: var(--foreground) }
.brand { font: 600 1.3rem var(--font-heading); color: #f6e9d8 }
nav { margin-block-start: 0; background: #35101a }
nav a { color: #dcc5c3 }
nav a[aria-current] { background: #ffffff1c; color: #fff }

.sample {
  max-width: none;
  padding: 0.45rem 0.9rem;
  border: 1px dashed var(--input);
  border-radius: var(--radius);
  color: var(--muted-foreground);
}
