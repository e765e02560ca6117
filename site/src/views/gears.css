.frame { fill: none; stroke: #6b5538; stroke-width: 64; opacity: 0.5 }

.gear { stroke-width: 11; fill-rule: evenodd }

.sketch { fill: #ffffff66; fill-rule: evenodd; stroke: var(--pencil); stroke-width: 10 }
.trail { fill: none; stroke: var(--ink); stroke-width: 30 }

.gear { transition: fill-opacity 0.4s }
.gear.idle { fill-opacity: 0.4; stroke: var(--pencil) }

.gap { fill: none; stroke: var(--red-ink); stroke-width: 24; stroke-dasharray: 40 54 }
.gear.doomed { fill-opacity: 0.1; stroke: var(--red-ink) }
