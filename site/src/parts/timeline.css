.timeline {
  --names: 0rem;
  --years: 2.8rem;
  --dates: 9.5rem;
  padding: 1rem 1.25rem;
  background: var(--card);
  border: 1px solid var(--border);
  border-radius: var(--radius);
  print-color-adjust: exact;
}
.timeline.named { --names: 12rem }
header {
  display: flex;
  flex-wrap: wrap;
  gap: 0.75rem;
  justify-content: space-between;
  align-items: center;
}

.legend {
  display: flex;
  flex-wrap: wrap;
  gap: 0.25rem 1.1rem;
  list-style: none;
  margin: 0;
  padding: 0;
  font-size: 0.8rem;
  color: var(--muted-foreground);
}
.legend li { display: flex; gap: 0.4rem; align-items: center; margin: 0 }
.legend i { width: 1.5rem }

.chart { position: relative; margin-top: 0.75rem; padding-top: 1.5rem }
.marks {
  position: absolute;
  inset: 1.3rem var(--dates) 0 calc(var(--names) + var(--years));
  pointer-events: none;
}
.marks div { position: absolute; inset-block: 0; border-left: 1px solid var(--border) }
.marks span {
  position: absolute;
  translate: -50% -100%;
  font-size: 0.8rem;
  color: var(--muted-foreground);
  white-space: nowrap;
}

.wine { display: grid; padding-block: 0.4rem; border-top: 1px solid var(--border) }
.named .wine { grid-template-columns: var(--names) 1fr }
.name {
  position: relative;
  padding-inline-end: 0.5rem;
  font: 600 1rem/22px var(--font-heading);
  overflow-wrap: anywhere;
}
.lane {
  display: grid;
  grid-template-columns: var(--years) 1fr var(--dates);
  align-items: center;
  font-size: 0.8rem;
}
.dates { text-align: end; color: var(--muted-foreground) }
.track { position: relative; display: flex; align-items: center; height: 22px }
.track i { position: absolute; min-width: 2px }

i { display: block; height: 10px; border-radius: 2px }
.window {
  height: 18px;
  border-radius: 4px;
  background: color-mix(in srgb, var(--wine) 22%, transparent);
}
.in-time { background: var(--wine); box-shadow: inset 0 0 0 1px #0004 }
.too-late {
  background: repeating-linear-gradient(135deg, var(--fading) 0 2px, #0000 2px 5px);
  box-shadow: inset 0 0 0 1px var(--fading);
}
.gap {
  border-inline: 2px solid var(--missing);
  border-radius: 0;
  background: repeating-linear-gradient(90deg, var(--missing) 0 4px, #0000 4px 8px) center / 100% 2px no-repeat;
}

@media (max-width: 62rem) {
  .timeline, .timeline.named { --names: 0rem; --dates: 0rem }
  .named .wine { grid-template-columns: 1fr }
  .dates {
    position: relative;
    grid-column: 2;
    margin-bottom: 0.25rem;
    text-align: start;
    font-size: 0.72rem;
  }
}
