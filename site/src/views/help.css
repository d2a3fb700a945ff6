.help {
  display: grid;
  gap: 0.55rem;
}

h2 {
  outline: none;
}

h3 {
  padding-top: 0.3rem;
  font-size: 1rem;
}

dl {
  display: grid;
  grid-template-columns: max-content 1fr;
  gap: 0.5rem 1rem;
  margin: 0;
}

dd {
  margin: 0;
}

.pigments {
  display: flex;
  flex-wrap: wrap;
  gap: 0 0.8rem;
  color: var(--muted-foreground);
}

footer {
  text-align: end;
}
