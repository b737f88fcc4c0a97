.desk { display: flex; flex-wrap: wrap; gap: 2.5rem; align-items: start }
ul { list-style: none; margin: 0; padding: 0 }

.carte {
  flex: 3 1 28rem;
  min-width: 0;
  padding: clamp(1.75rem, 5vw, 3.5rem);
  background: var(--paper);
  color: #2a1c1e;
  font-family: var(--font-heading);
  outline: 3px double #7b1e34;
  outline-offset: -0.9rem;
  box-shadow: 0 1px 2px #0002, 0 12px 32px #3a10181f;
}
.carte header, .carte footer { display: block; text-align: center }
.carte h2 { font-size: 2.4rem; font-weight: 400; color: #7b1e34; overflow-wrap: anywhere }
.carte section { display: block; margin: 0 }
.carte header p {
  margin: 0.25rem auto 0;
  letter-spacing: 0.3em;
  text-transform: uppercase;
  font-size: 0.8rem;
}
.carte h3 {
  margin: 1.6rem 0 0.6rem;
  text-align: center;
  font: italic 1.4rem var(--font-heading);
  color: #7b1e34;
  break-after: avoid;
}
.carte .framed {
  margin-top: 1.6rem;
  padding: 0.75rem 1.25rem 0.4rem;
  border: 1px solid #7b1e34;
  break-inside: avoid;
}
.carte .framed h3 { margin-top: 0 }
.carte footer { margin-top: 2rem; font-size: 0.85rem; font-style: italic; color: #6b5a5c }
.carte li {
  display: grid;
  grid-template-columns: auto 1fr minmax(2.8rem, auto);
  column-gap: 0.5rem;
  align-items: baseline;
  margin-block: 0.55rem;
  line-height: 1.3;
  break-inside: avoid;
}
.name, .price { font-size: 1.1rem; overflow-wrap: anywhere }
.price { text-align: end; white-space: nowrap }
.measure {
  display: flex;
  gap: 0.5rem;
  align-items: baseline;
  white-space: nowrap;
  font-size: 0.85rem;
  color: #6b5a5c;
}
.measure::before { content: ""; flex: 1; border-bottom: 1px dotted #a39092 }
.origin { grid-column: 1 / -1; font-style: italic; font-size: 0.92rem; color: #6b5a5c }

aside { flex: 1 1 14rem }
aside h3, aside summary {
  margin: 1.25rem 0 0.25rem;
  font: 600 0.75rem var(--font-sans);
  letter-spacing: 0.06em;
  text-transform: uppercase;
  color: var(--primary-text);
}

@media print {
  .desk { display: block }
  .carte { padding: 0 2.5rem; background: none; outline: none; box-shadow: none }
  .carte h3 { margin: 0.5rem 0 0 }
  .carte .framed { margin-top: 0.75rem; padding-block: 0.4rem 0.2rem }
  .carte footer { margin-top: 0.75rem }
  .carte li { margin-block: 0.3rem; line-height: 1.15 }
}
