.strand { display: block; width: 100%; height: 2.25rem; overflow: visible }
rect { fill: var(--dye); opacity: 0.13 }
line { stroke: var(--dye); stroke-width: 2.5; stroke-linecap: round }
circle { fill: var(--dye); stroke: var(--card); stroke-width: 2 }

.scale { display: flex; justify-content: space-between; direction: ltr; font-size: 0.78rem; white-space: nowrap }
.recent { display: flex; justify-content: center }
