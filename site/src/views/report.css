.report,
ul {
  display: grid;
  gap: 0.6rem;
}

h2 {
  outline: none;
  font-size: 1.6rem;
  font-style: italic;
}

ul {
  padding: 0;
  list-style: none;
}

li {
  display: flex;
  align-items: center;
  gap: 0.75rem;
  margin: 0;
}

.seal {
  display: grid;
  flex: none;
  place-items: center;
  width: 2.4rem;
  height: 2.4rem;
  border: 1px dashed var(--muted-foreground);
  border-radius: 50%;
  color: var(--muted-foreground);
}

.earned .seal {
  border: none;
  border-radius: 52% 48% 45% 55% / 47% 54% 46% 53%;
  background: radial-gradient(circle, #b12d22 48%, #6e150f 54%, #c23a2b 62%, #8a1c14);
  box-shadow: 0 2px 5px rgb(0 0 0 / 0.6);
  color: #fbdcb4;
  animation: stamp 0.35s calc(var(--turn, 0) * 0.25s) ease-in backwards;
}

li:nth-child(2) { --turn: 1 }
li:nth-child(3) { --turn: 2 }
li:nth-child(4) { --turn: 3 }
li:nth-child(5) { --turn: 4 }

@keyframes stamp {
  from {
    scale: 2;
    opacity: 0;
  }
}
