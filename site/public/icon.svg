<svg xmlns="http://www.w3.org/2000/svg" viewBox="-16 -16 32 32" fill="none" stroke="#c8932b">
  <circle r="8" stroke-width="7"/>
  <circle r="13" stroke-width="6" pathLength="16" stroke-dasharray="1"/>
</svg>
