article { display: flex; flex-direction: column; gap: 0; border-top: 4px solid var(--wine) }
header { display: flex; flex-wrap: wrap; gap: 0.4rem; align-items: center; margin: 0 }
h2 { margin: 0 auto 0 0; font-size: 2rem }
p { margin: 0 }
dl { display: grid; grid-template-columns: auto 1fr; gap: 0.15rem 0; margin-block: 0.8rem 1rem }
dt { padding-inline-end: 1rem; font-size: inherit; font-weight: 400; color: var(--foreground) }
dd { margin: 0; text-align: end; font-variant-numeric: tabular-nums; overflow-wrap: anywhere }
.part { padding-inline-start: 1rem }
.part, .part + dd { font-size: 0.8rem; color: var(--muted-foreground) }
.total { padding-top: 0.2rem; border-top: 1px solid var(--border); font-weight: 600 }
footer { display: flex; flex-wrap: wrap; gap: 0.35rem; margin-top: auto }
