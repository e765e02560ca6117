.belt { fill: none; transition: opacity 0.4s }
.belt.idle { opacity: 0.4 }

/* As with a gear, only a red outline is left. */
.belt.doomed { opacity: 0.7 }
.doomed .edge, .doomed .stitches { stroke: var(--red-ink) }
.doomed .strap { stroke: #fbf4e2 }
