.easel { max-width: min(22rem, 42vh); margin: 0 auto }
.slider { margin-top: 0.25rem; padding-inline: calc(10% - 0.5rem) }
output { display: inline-block; width: 3.5em; font-weight: 700; font-variant-numeric: tabular-nums }
.stops { display: grid; grid-template-columns: repeat(5, minmax(0, 1fr)); max-width: 34rem; margin: 0 auto }
.stops :global(.portrait) { max-width: 4rem }
.verdict { min-height: 2.7em; text-align: center }
.limits { min-height: 1.5em; text-align: center }
details { grid-column: 1 / -1; min-width: 0 }
