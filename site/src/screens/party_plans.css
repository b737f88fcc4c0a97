.parties { grid-template-columns: repeat(auto-fill, minmax(min(24rem, 100%), 1fr)) }
article { display: flex; flex-direction: column; gap: 0.2rem; overflow-wrap: anywhere }
h2, p { margin: 0 }
ul { list-style: none; margin: 0.6rem 0; padding: 0 }
li {
  display: flex;
  gap: 0.6rem;
  align-items: center;
  margin: 0;
  padding-block: 0.4rem;
  border-top: 1px solid var(--border);
}
small { display: block }
footer { display: flex; gap: 0.35rem; margin-top: auto }
