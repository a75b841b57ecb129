ol { margin: 0; padding: 0; counter-reset: place; font-size: 0.9rem; font-variant-numeric: tabular-nums }

li {
  display: grid;
  grid-template-columns: 1.3rem 9.8rem minmax(0, 1fr) 4.4rem 2.1rem;
  align-items: center;
  gap: 0.3rem;
  margin: 0;
  padding: 0.1rem 0.4rem;
  counter-increment: place;
}

li::before { content: counter(place); color: var(--faint) }
li:nth-child(-n + 3) { background: var(--red-wash); font-weight: 600 }
li:hover, li:focus { background: var(--newsprint) }
.name::first-letter { text-transform: uppercase }
.guessed { margin-left: 0.3rem; color: var(--red) }
.millimeters, .score { text-align: right; white-space: nowrap }
.millimeters { color: var(--faint); font-weight: 400 }

svg { display: block; width: 100% }
.member { fill: var(--ink); opacity: 0.18 }
.zero { stroke: var(--blue) }
.reach { stroke: var(--red); stroke-width: 1.5 }
.subject { fill: var(--red) }

@media (width < 40rem) {
  ol { font-size: 0.8rem }
  li { grid-template-columns: 1.1rem 7.8rem minmax(0, 1fr) 4rem 1.9rem; gap: 0.15rem; padding: 0.2rem }
}
