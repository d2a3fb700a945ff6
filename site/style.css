@import "stet/look";

@palette { color: #d9ab4a; gray: warm }

:root {
  --font-heading: "Iowan Old Style", "Palatino Linotype", Palatino, Georgia, "Liberation Serif", serif;
  --radius: 6px;
  --paper: #f0e3c2;
  --ink: #33240f;
  --gold: #e2bd66;
  --panel: rgb(255 240 210 / 0.055);
  --rule: rgb(255 240 210 / 0.14);
}

body {
  background: radial-gradient(ellipse 70rem 50rem at 50% 22rem, #2c352e, #121513) #121513;
}

.studio {
  /* The easel is as large as it can be while all of it fits in the window. */
  --easel-width: clamp(20rem, (100dvh - 10.6rem) * 0.81, 44rem);
  max-width: 96rem;
  min-height: 100dvh;
  margin: auto;
  padding: 0 1.25rem;
  background: none;
}

:where(.studio :is(h1, h2, h3, p, ul, ol)) {
  margin: 0;
}

h1,
h2 {
  font-family: var(--font-heading);
  font-weight: 500;
  letter-spacing: 0;
}

h2 {
  color: var(--gold);
  font-size: 1.2rem;
}

.masthead {
  display: flex;
  flex-wrap: wrap;
  align-items: center;
  gap: 0.25rem 1.25rem;
  padding: 0.55rem 0;
}

.masthead h1 {
  color: var(--gold);
  font-size: 1.5rem;
  font-style: italic;
}

.case-name {
  margin-inline-end: auto;
  color: var(--muted-foreground);
}

.purse {
  display: flex;
  align-items: center;
  gap: 0.75rem;
  font-variant-numeric: tabular-nums;
  white-space: nowrap;
}

.coins {
  display: flex;
}

.coin {
  display: inline-block;
  width: 1.15rem;
  height: 1.15rem;
  border-radius: 50%;
  background: radial-gradient(circle at 35% 30%, #fbe7a8, #c9972f);
  box-shadow: 0 0 0 1px #5a3f0c;
  color: var(--ink);
  font: 700 0.72rem / 1.15rem var(--font-sans);
  text-align: center;
  transition: opacity 0.5s;
}

.coins .coin {
  margin-inline-end: -0.55rem;
}

.coin.spent {
  opacity: 0.13;
}

.masthead nav {
  display: flex;
}

main {
  display: grid;
  grid-template-columns: minmax(19rem, 1fr) minmax(20rem, var(--easel-width)) minmax(19rem, 1fr);
  max-width: calc(var(--easel-width) + 54rem);
  margin-inline: auto;
  justify-content: center;
  align-items: start;
  gap: 1.25rem;
}

/* Each side scrolls by itself, so that a sample can be read beside the list that it's about. */
.desk {
  display: grid;
  gap: 0.9rem;
  max-height: calc(100dvh - 3.75rem);
  padding: 0.5rem 0.5rem 1rem;
  overflow-y: auto;
  scrollbar-width: thin;
}

/* A long list scrolls by itself, so that the box that commits stays in view and covers no card. */
@media (width >= 66rem) {
  .conclusions:has(.patches) {
    position: sticky;
    top: 0;
    grid-template-rows: minmax(5rem, 1fr) auto;
    gap: 0.4rem;
    padding: 0;
  }

  .conclusions > .patches {
    grid-area: 1 / 1;
    grid-auto-rows: max-content;
    padding: 0.5rem;
    overflow-y: auto;
    scrollbar-width: thin;
  }

  .conclusions > .commit {
    margin-inline: 0.5rem;
  }
}

/* A message that names many lost cases scrolls, so that its buttons stay in the window. */
.toast > :not(button) {
  max-height: 40dvh;
  overflow-y: auto;
}

.brief {
  font: 1.05rem / 1.35 var(--font-heading);
}

.commission {
  display: grid;
  gap: 0.9rem;
}

/* On a tablet the easel stays put, and the rest scrolls past it in one column. */
@media (width < 66rem) {
  main {
    grid-template-columns: minmax(20rem, var(--easel-width)) minmax(19rem, 26rem);
  }

  main > .easel {
    position: sticky;
    top: 0;
    grid-area: 1 / 1 / 3;
  }

  .case-name {
    order: 1;
    flex-basis: 100%;
  }

  .masthead h1 {
    margin-inline-end: auto;
  }

  .desk {
    max-height: none;
    overflow: visible;
  }

  /* The report would otherwise be a long way from the portrait. */
  main:has(.report) .evidence {
    display: none;
  }
}

/* An easel that's taller than the window can't stay put, or its foot would never come into view. */
@media (height < 34rem) {
  main > .easel {
    position: static;
  }
}

/* On a phone the easel comes between the letter and the evidence. */
@media (width < 44rem) {
  .studio {
    padding: 0 0.6rem;
  }

  /* Only the row with the purse stays in view. */
  .masthead {
    position: sticky;
    top: -3.7rem;
    z-index: 2;
    gap: 0.1rem 0;
    margin-inline: -0.6rem;
    padding: 0.4rem 0.6rem 0.2rem;
    background: #161a17;
  }

  .masthead h1,
  .case-name {
    order: 0;
    flex-basis: 100%;
    overflow: hidden;
    text-overflow: ellipsis;
    white-space: nowrap;
  }

  .masthead nav {
    margin-inline-start: auto;
  }

  .coins .coin:not(:first-child) {
    display: none;
  }

  main {
    grid-template-columns: minmax(0, 30rem);
    gap: 1rem;
    padding-top: 0.6rem;
  }

  main > .easel {
    position: static;
    grid-area: 2 / 1;
    scroll-margin-top: 3rem;
  }

  .desk:first-child {
    display: contents;
  }

  .conclusions {
    padding-inline: 0;
  }
}
