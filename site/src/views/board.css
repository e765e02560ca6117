.desk {
  container-type: size;
  display: grid;
  place-items: center;
  overflow: hidden;
  padding: 0.9rem;
  background:
    repeating-linear-gradient(1deg, #0000 0 7px, #0000000f 8px 9px, #0000 10px 23px),
    radial-gradient(ellipse at 50% 30%, #5a3f2a, #2c1f16 85%);
  box-shadow: inset 0 0 1.5rem #0008;
}

.paper {
  container-type: size;
  position: relative;
  width: min(100cqw, 100cqh * 5 / 3);
  aspect-ratio: 5 / 3;
  border-radius: 3px;
  color: var(--ink);
  background:
    linear-gradient(#8a6d3b14 1px, #0000 0) 0 0 / 22px 22px,
    linear-gradient(90deg, #8a6d3b14 1px, #0000 0) 0 0 / 22px 22px,
    radial-gradient(ellipse at 45% 40%, #fbf4e2 45%, #ecdcb8);
  box-shadow: 0 2px 3px #0007, 0 10px 30px #0006;
  user-select: none;
  -webkit-user-select: none;
}

.paper.upright {
  width: min(100cqw, 100cqh * 3 / 5);
  aspect-ratio: 3 / 5;
}

#sheet {
  position: absolute;
  inset: 0;
  width: 100%;
  height: 100%;
  overflow: visible;
  touch-action: none;
  cursor: crosshair;
  stroke-linecap: round;
  stroke-linejoin: round;
}

#sheet > g { pointer-events: none }

#sheet.tool-hand { cursor: grab }
#sheet.tool-hand:active { cursor: grabbing }
