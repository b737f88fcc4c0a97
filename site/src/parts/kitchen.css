ul { list-style: none; margin: 0; padding: 0; outline: none }
.supplies { margin-bottom: 0.6rem }
.supplies li { margin: 0 }
.shares li {
  display: flex;
  gap: 0.75rem;
  align-items: center;
  margin: 0;
  padding-block: 0.6rem;
  border-top: 1px solid var(--border);
}
.shares div { flex: 1; min-width: 0; overflow-wrap: anywhere }
.shares small { display: block; color: var(--muted-foreground) }
.shares b { white-space: nowrap; font-variant-numeric: tabular-nums }
