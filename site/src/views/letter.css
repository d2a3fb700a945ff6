.letter {
  display: grid;
  gap: 0.4rem;
  padding: 1rem 1.2rem;
  rotate: -0.7deg;
  background:
    linear-gradient(transparent 49.6%, rgb(90 60 20 / 0.13) 50%, transparent 51%),
    radial-gradient(ellipse at 40% 40%, var(--paper) 55%, #d5c091);
  color: var(--ink);
  font: italic 1.03rem / 1.4 var(--font-heading);
  box-shadow: 0 8px 24px rgb(0 0 0 / 0.45);
}

.date,
.signature {
  text-align: end;
}

em {
  color: #7c1f14;
  text-decoration: underline rgb(124 31 20 / 0.35) 1px;
  text-underline-offset: 3px;
}
