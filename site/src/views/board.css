.desk {
  container-type: size;
  display: grid;
  place-items: center;
  overflow: hidden;
  padding: 0.9rem;
  background:
    repeating-linear-gradient(1deg, #0000 0 7px, #0000000f 8px 9px, #0000 10px 23px),
    radial-gradient(ellipse at 50% 30%, #5a3f2a, #2c1f16 85%);
  box-shadow: inset 0 0 1.5rem #0008;
}

.paper {
  container-type: size;
  position: relative;
  width: min(100cqw, 100cqh * 5 / 3);
  aspect-ratio: 5 / 3;
  border-radius: 3px;
  color: var(--ink);
  background:
    linear-gradient(#8a6d3b14 1px, #0000 0) 0 0 / 22px 22px,
    linear-gradient(90deg, #8a6d3b14 1px, #0000 0) 0 0 / 22px 22px,
    radial-gradient(ellipse at 45% 40%, #fbf4e2 45%, #ecdcb8);
  box-shadow: 0 2px 3px #0007, 0 10px 30px #0006;
  user-select: none;
  -webkit-user-select: none;
}

.paper.upright {
  width: min(100cqw, 100cqh * 3 / 5);
  aspect-ratio: 3 / 5;
}

#sheet {
  position: absolute;
  inset: 0;
  width: 100%;
  height: 100%;
  overflow: visible;
  touch-action: none;
  cursor: crosshair;
  stroke-linecap: round;
  stroke-linejoin: round;
}

#sheet > g { pointer-events: none }

#sheet.tool-hand { cursor: grab }
#sheet.tool-hand:active { cursor: grabbing }
#sheet.tool-lens.on-plug { cursor: pointer }

.paper.unlit { background: #8b8068 }

.caption { position: absolute; inset: auto 2.5cqmin 1.5cqmin; margin: 0; font: italic 3cqmin var(--serif); color: #5c503f }

.stamp {
  position: absolute;
  inset: auto 4cqmin 9cqmin auto;
  margin: 0;
  padding: 0.1em 0.5em;
  border: 0.16em double;
  font: bold 5.5cqmin var(--serif);
  text-transform: uppercase;
  color: var(--red-ink);
  background: #fbf4e2bb;
  rotate: -8deg;
  pointer-events: none;
  animation: stamp 0.25s 0.9s ease-in backwards;
}

@keyframes stamp {
  from { scale: 2.5; opacity: 0 }
}

.cursor { visibility: hidden; fill: var(--red-ink); stroke: white; stroke-width: 20 }
#sheet:focus-visible .cursor { visibility: visible }
#sheet:not(:focus-visible) { outline: none }
