.patches {
  display: grid;
  gap: 0.35rem;
  /* A card that's scrolled to stops clear of the strips that say there's more. */
  scroll-padding-block: 1rem;
}

/* These lie over the list's edges, in its cell of the desk's grid. */
.more {
  grid-area: 1 / 1;
  z-index: 1;
  display: flex;
  align-items: center;
  justify-content: center;
  gap: 0.2rem;
  height: 1rem;
  margin-inline: 0.5rem;
  background: #121513;
  box-shadow: 0 0 6px 3px #121513;
  color: var(--gold);
  font: 700 0.82rem / 1 var(--font-sans);
  pointer-events: none;
}

.more.below {
  align-self: end;
}

.patches :global(ul) {
  gap: 3px;
}

.patches :global(li) {
  padding: 2px 0.6rem 2px 2px;
  border: 1px solid var(--rule);
  background: #2a2d27;
}

.patches :global(li:has(input:checked)) {
  border-color: #b0503c;
  background: #3a2722;
}

.patch {
  display: flex;
  flex: 1;
  align-items: center;
  gap: 0.65rem;
}

canvas {
  flex: none;
  width: 2.5rem;
  height: 2.5rem;
  border-radius: 4px;
  background: #171813;
}

.words {
  display: grid;
  flex: 1;
  line-height: 1.25;
}

.marked strong {
  text-decoration: line-through #e8836c 2px;
}

small {
  color: var(--muted-foreground);
}

label {
  display: flex;
  align-items: center;
  align-self: stretch;
  gap: 0.4rem;
  font-weight: 400;
}

.original {
  padding: 0.3rem;
  border: 1px dashed var(--rule);
  border-radius: var(--radius);
  color: var(--muted-foreground);
  text-align: center;
}
