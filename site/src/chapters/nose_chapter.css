.slider { margin: 0 auto 1.25rem }
.trials { display: grid; grid-template-columns: repeat(2, minmax(0, 1fr)) }
.trial:first-child { padding-right: clamp(0.4rem, 2.5vw, 1.75rem); border-right: 1px solid var(--rule) }
.trial:last-child { padding-left: clamp(0.4rem, 2.5vw, 1.75rem) }
h3, .tally { text-align: center }
.tally { margin: 0.4rem 0 0 }
.tally b { white-space: nowrap }
.hearing { display: grid; grid-template-columns: repeat(2, minmax(0, 1fr)); align-items: center; gap: 0.5rem; margin-top: 0.5rem }
.verdict { min-height: 4.1em; align-content: center }
.verdict b { display: block }
.others { display: grid; grid-template-columns: repeat(5, minmax(0, 1fr)); margin-top: 1rem }

ol { margin: 0.5rem 0 0; padding: 0 }

li {
  display: grid;
  grid-template-columns: 2.2rem minmax(0, 1fr) auto;
  align-items: end;
  gap: 0.15rem 0.4rem;
  margin: 0 0 0.25rem;
  font-size: 0.85rem;
  line-height: 1.15;
}

li > :global(.portrait) { grid-row: span 2 }
.percent { font-variant-numeric: tabular-nums }
.bar { grid-column: 2 / -1; align-self: start; height: 0.35rem; background: var(--rule) }
.subject { font-weight: 600 }
.subject .bar { background: var(--red) }

@media (width < 56rem) {
  .hearing { grid-template-columns: minmax(0, 1fr); max-width: 16rem; margin-inline: auto }
  .verdict { font-size: 1rem; text-align: center }
}

@media (width < 40rem) {
  h3 { font-size: 0.68rem; letter-spacing: 0.04em }
  li { grid-template-columns: 1.7rem minmax(0, 1fr) auto; gap: 0.15rem; font-size: 0.75rem }
  .others { grid-template-columns: repeat(3, minmax(0, 1fr)) }
  .others > :nth-child(n + 4) { display: none }
}
