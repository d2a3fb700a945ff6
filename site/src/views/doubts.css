.doubts {
  display: grid;
  gap: 0.3rem;
  padding: 0.55rem 0.7rem;
  border: 1px dashed var(--rule);
  border-radius: var(--radius);
}

h3 {
  color: var(--gold);
  font: 600 0.9rem var(--font-sans);
}

ul {
  display: flex;
  flex-wrap: wrap;
  gap: 0.3rem;
  padding: 0;
  list-style: none;
}

li {
  margin: 0;
}

/* A button that gets the focus stops clear of a phone's purse. */
button {
  scroll-margin-top: 3.5rem;
}

button[aria-pressed="true"] {
  border-color: var(--gold);
  background: var(--gold);
  color: var(--ink);
}

@media (pointer: coarse) {
  button {
    min-height: 44px;
  }
}
