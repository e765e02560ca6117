.x-ray { --cord: #cfe9ff; --behind: #12304d }
.confession { --cord: var(--red-ink); --behind: #fbf4e2 }

.glass { fill: var(--behind); opacity: 0.88 }
.lens circle { fill: none; stroke: #c8932b; stroke-width: 80 }
.handle { stroke: #5b2f1a; stroke-width: 190 }

.cord-edge { fill: none; stroke: var(--behind); stroke-width: 100 }
.cord { fill: none; stroke: var(--cord); stroke-width: 46 }

.appliance { color: var(--cord) }
.appliance > circle { fill: var(--behind); stroke: var(--cord); stroke-width: 24 }
.emblem { width: 24px; height: 24px; font-size: 24px }

.prongs { stroke: #c8932b; stroke-width: 40 }
.plug { fill: var(--cord) }
.socket { transition: translate 0.3s ease-out }
.socket rect { fill: var(--behind); stroke: var(--cord); stroke-width: 28 }
.pulled .socket { translate: 290px 0 }
.x-ray .pulled { --cord: #54738f }
