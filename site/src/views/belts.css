.belt { fill: none; transition: opacity 0.4s }
.belt.idle { opacity: 0.4 }
