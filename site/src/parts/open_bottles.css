ul { display: grid; gap: 0.6rem; list-style: none; margin: 0; padding: 0; outline: none }
li {
  display: flex;
  gap: 1.1rem;
  align-items: center;
  padding: 0.7rem 1.1rem;
  background: var(--card);
  border: 1px solid var(--border);
  border-radius: var(--radius);
}
.account { display: grid; gap: 0.1rem; justify-items: start; overflow-wrap: anywhere }
.account p { margin: 0 }
.account small { color: var(--muted-foreground) }
.account .row { --gap: 0.3rem; margin-top: 0.3rem }
.left { font: 600 1.15rem var(--font-heading) }

/* The padding is the empty neck, so a level of 100% is a full bottle. */
.flask {
  flex: none;
  display: flex;
  align-items: end;
  width: 30px;
  height: 104px;
  padding-top: 26px;
  background: linear-gradient(#6d5a45 9px, light-dark(#dde3d8, #454c44) 0);
  clip-path: path("M10 0h10v23c0 9 10 9 10 22v56q0 3-3 3h-24q-3 0-3-3v-56c0-13 10-13 10-22z");
}
.level {
  flex: 1;
  background: linear-gradient(90deg, #0000 4px, #fff4 6px, #0000 11px, #0002), var(--wine);
}

@media (prefers-reduced-motion: no-preference) {
  .level { transition: height 0.5s ease-out }
}
