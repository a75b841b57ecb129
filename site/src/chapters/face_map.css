svg { display: block; width: 100%; max-width: 25rem; margin: 0 auto 0.5rem; overflow: visible }
text { fill: var(--faint); stroke: var(--paper); stroke-width: 3; paint-order: stroke; font-size: 10.5px }
.axes { stroke: var(--rule) }
.member { fill: var(--ink); opacity: 0.2 }
.road { stroke: var(--red); stroke-dasharray: 3 3 }
.center { fill: var(--blue) }
.subject { fill: var(--ink) }
.pen-tip { fill: none; stroke: var(--red); stroke-width: 3 }
