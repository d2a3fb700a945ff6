.doubts {
  display: grid;
  gap: 0.3rem;
  padding: 0.55rem 0.7rem;
  border: 1px dashed var(--rule);
  border-radius: var(--radius);
}

h3 {
  color: var(--gold);
  font: 600 0.9rem var(--font-sans);
}

ul {
  display: flex;
  flex-wrap: wrap;
  gap: 0.3rem;
  padding: 0;
  list-style: none;
}

li {
  margin: 0;
}
