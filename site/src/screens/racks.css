.racks {
  display: grid;
  gap: 1rem;
  grid-template-columns: repeat(auto-fill, minmax(17rem, 1fr));
  outline: none;
}
article { display: block; padding: 0.8rem 1rem 1rem }
header { display: flex; gap: 0.5rem; align-items: center; margin: 0 }
h2, .title { overflow-wrap: anywhere }
.fill { margin-inline-end: auto; white-space: nowrap }

.slots {
  display: grid;
  gap: 3px;
  grid-template-columns: repeat(12, 1fr);
  margin-block: 0.5rem 0.7rem;
  padding: 7px;
  border-radius: 6px;
  background: light-dark(#c9a982, #4b382a);
  box-shadow: inset 0 1px 4px #0005;
}
.slots i { aspect-ratio: 1; border-radius: 50%; background: #0000001f }
.slots .full {
  background: radial-gradient(circle at 40% 36%, #fff7, #0000 22%), radial-gradient(circle, var(--wine) 44%, #22301f 50%);
}

ul { list-style: none; margin: 0; padding: 0 }
li { display: flex; gap: 0.5rem; align-items: center }
li b { margin-inline-start: auto }
