.easel {
  container-type: inline-size;
  display: grid;
  gap: 0.75rem;
}

.easel :global([role="tablist"]) {
  justify-content: center;
  gap: 0 0.5rem;
}

/* A price is much nearer to its own tool's name than to the next tool. */
.easel :global([role="tab"]) {
  justify-content: center;
  gap: 0.25rem;
  padding-inline: 0.35rem;
}

.easel :global([role="tabpanel"]) {
  padding: 0;
}

.frame {
  position: relative;
  padding: 4%;
  border-radius: 3px;
  background: linear-gradient(135deg, #f0d488, #9a6f26 22%, #dfb95f 48%, #7c571b 74%, #c99f48);
  box-shadow:
    inset 0 0 0 2px #4a3210,
    inset 0 0 0 4px #f4dd9a,
    inset 0 0 0 6px #8a6220,
    inset 0 0 12px 8px rgb(50 30 5 / 0.55),
    0 18px 50px rgb(0 0 0 / 0.6);
}

/* The frame gives up some room to a doubt's legend, so that the easel still fits in the window. */
.guiding .frame {
  max-width: max(20rem, (100dvh - 13.6rem) * 0.81);
  margin-inline: auto;
}

.stage {
  position: relative;
  overflow: hidden;
  aspect-ratio: 4 / 5;
  background: #1c160e;
  box-shadow: 0 0 0 2px #3a260a, 0 0 0 4px #ecd08a, 0 0 0 5px #5c4014;
  touch-action: manipulation;
  user-select: none;
}

.stage.armed {
  cursor: crosshair;
}

.stage :global(canvas) {
  position: absolute;
  width: 100%;
  height: 100%;
}

.pin,
.plate {
  position: absolute;
  pointer-events: none;
}

.pin {
  width: 9px;
  height: 9px;
  translate: -50% -50%;
  border: 2px solid #fff;
  border-radius: 50%;
  background: #000;
  box-shadow: 0 0 0 1px #000;
}

.pin.aim {
  width: 21px;
  height: 21px;
  background: none;
}

.plate {
  border: 1px solid rgb(255 255 255 / 0.55);
}

.plate.aim {
  border: 2px dashed #fff;
  background: rgb(255 255 255 / 0.07);
}

span:empty {
  display: none;
}

.pin span,
.plate span {
  position: absolute;
  left: 4px;
  top: 4px;
  min-width: 1.15rem;
  border-radius: 1rem;
  background: var(--paper);
  color: var(--ink);
  font: 700 0.72rem / 1.15rem var(--font-sans);
  text-align: center;
}

/* The button sits at the foot of the frame, or of the window if that comes first. */
.till {
  position: absolute;
  inset: 0 0 -0.6rem;
  display: flex;
  align-items: end;
  justify-content: center;
  pointer-events: none;
}

.pay {
  position: sticky;
  bottom: 0.25rem;
  pointer-events: auto;
  white-space: nowrap;
  box-shadow: 0 4px 14px #000;
}

/* These widths are in ems, since a touch screen has larger text. */
@container (width < 32em) {
  .easel :global([role="tablist"]) {
    gap: 0;
  }

  .easel :global([role="tab"]) {
    flex: auto;
  }

  /* A closed case has longer names. */
  .name:only-child {
    white-space: normal;
  }
}

@container (26em <= width < 32em) {
  .easel :global([role="tab"] svg) {
    display: none;
  }
}

/* With no room beside a name, its price or its icon goes under it. */
@container (width < 26em) {
  .easel :global([role="tab"]) {
    flex-direction: column;
    gap: 0.1rem;
    padding-block: 0 0.25rem;
    line-height: 1.1;
  }

  .easel :global([role="tab"] svg) {
    order: 1;
    height: 1.15rem;
  }
}
