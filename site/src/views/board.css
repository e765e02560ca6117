.desk {
  --caption-size: clamp(0.75rem, 2.2vmin, 1.5rem);
  --caption-row: calc(1.5 * var(--caption-size));
  container-type: size;
  display: grid;

  /* The caption's row is fixed, so that the sheet stays put. A second line uses the padding. */
  grid-template: auto var(--caption-row) / minmax(0, 1fr);
  place-items: start center;
  align-content: center;
  overflow: hidden;
  padding: 0.9rem;
  background:
    repeating-linear-gradient(1deg, #0000 0 7px, #0000000f 8px 9px, #0000 10px 23px),
    radial-gradient(ellipse at 50% 30%, #5a3f2a, #2c1f16 85%);
  box-shadow: inset 0 0 1.5rem #0008;
}

.paper {
  container-type: size;
  position: relative;
  width: min(100cqw, (100cqh - var(--caption-row)) * 5 / 3);
  aspect-ratio: 5 / 3;
  border-radius: 3px;
  color: var(--ink);
  background:
    linear-gradient(#8a6d3b14 1px, #0000 0) 0 0 / 22px 22px,
    linear-gradient(90deg, #8a6d3b14 1px, #0000 0) 0 0 / 22px 22px,
    radial-gradient(ellipse at 45% 40%, #fbf4e2 45%, #ecdcb8);
  box-shadow: 0 2px 3px #0007, 0 10px 30px #0006;
  user-select: none;
  -webkit-user-select: none;
}

.paper.upright {
  width: min(100cqw, (100cqh - var(--caption-row)) * 3 / 5);
  aspect-ratio: 3 / 5;
}

#sheet {
  position: absolute;
  inset: 0;
  width: 100%;
  height: 100%;
  overflow: visible;
  touch-action: none;
  cursor: crosshair;
  stroke-linecap: round;
  stroke-linejoin: round;
}

#sheet > g { pointer-events: none }

#sheet.tool-hand { cursor: grab }
#sheet.tool-hand:active { cursor: grabbing }
#sheet.tool-lens.on-plug { cursor: pointer }

.paper.unlit { background: #8b8068 }

/* It lies over the cord and the lens, which can reach beyond the sheet. */
.caption {
  position: relative;
  margin: 0.25em 0 0;
  padding: 0.1em 0.6em;
  border-radius: 2px;
  font: italic var(--caption-size) / 1.05 var(--serif);
  text-align: center;
  color: var(--ink);
  background: #ecdcb8;
  user-select: none;
  -webkit-user-select: none;
}

.stamp {
  position: absolute;
  inset: auto 4cqmin 9cqmin auto;
  margin: 0;
  padding: 0.1em 0.5em;
  border: 0.16em double;
  font: bold 5.5cqmin var(--serif);
  text-transform: uppercase;
  color: var(--red-ink);
  background: #fbf4e2bb;
  rotate: -8deg;
  pointer-events: none;
  animation: stamp 0.25s 0.9s ease-in backwards;
}

@keyframes stamp {
  from { scale: 2.5; opacity: 0 }
}

.cursor { visibility: hidden; fill: var(--red-ink); stroke: white; stroke-width: 20 }
#sheet:focus-visible .cursor { visibility: visible }
#sheet:not(:focus-visible) { outline: none }
