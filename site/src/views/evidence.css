.evidence {
  display: grid;
  gap: 0.45rem;
}

article {
  display: grid;
  gap: 0.3rem;
  padding: 0.55rem 0.7rem;
  border-radius: var(--radius);
  background: var(--panel);
  animation: arrive 0.4s ease-out;
}

/* The doubts come just after the newest evidence, so however many there are, they can't bury it. */
article ~ article {
  order: 1;
}

@keyframes arrive {
  from {
    translate: 0 -0.5rem;
    background: rgb(226 189 102 / 0.4);
  }
}

h3 {
  font: 600 0.9rem var(--font-sans);
}

.number-tag {
  display: inline-block;
  min-width: 1.15rem;
  border-radius: 1rem;
  background: var(--paper);
  color: var(--ink);
  font-size: 0.72rem;
  line-height: 1.15rem;
  text-align: center;
}

.sample {
  display: flex;
  gap: 0.6rem;
}

/* A band is drawn as tall as a row of the list beside it. Long names narrow the picture, and wrap
   only if that isn't enough. */
canvas {
  flex: 100 0 auto;
  width: 1.25rem;
  max-width: 4rem;
  border-radius: 0 0 8px 8px;
}

ol {
  display: grid;
  flex: auto;
  grid-auto-rows: 1fr;
  padding: 0;
  list-style: none;
}

ol li {
  display: flex;
  justify-content: space-between;
  gap: 0.5rem;
  margin: 0;
  line-height: 1.25rem;
  white-space: nowrap;
}

small {
  color: var(--muted-foreground);
  text-align: end;
  white-space: normal;
}

.untraced {
  color: var(--gold);
}
