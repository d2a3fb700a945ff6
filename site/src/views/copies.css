.copies {
  display: flex;
  flex-wrap: wrap;
  align-items: center;
  gap: 0.5rem;
  margin-top: 0.5rem;
}

/* The two share a row even on the narrowest phone. */
.copies :global(button) {
  padding-inline: 0.6rem;
}

.outcome {
  flex: 1 1 12rem;
  color: var(--gold);
}

@media (height < 30rem) {
  .outcome {
    font-size: 0.82rem;
    line-height: 1.3;
  }
}
