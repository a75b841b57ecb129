.faces { display: grid; gap: 0.5rem; width: min(100%, 36rem); margin-inline: auto }
.sheets { display: flex; justify-content: center; gap: 0.25rem }
figure { width: calc((100% - 0.5rem) / 3) }
.job-score { font-size: 1.6rem }

ul { margin: 0.5rem 0 0; padding: 0 }
li { display: grid; grid-template-columns: 5.5rem minmax(0, 1fr); align-items: baseline; gap: 0 0.75rem; margin: 0; padding: 0.45rem 0; border-top: 1px solid var(--rule) }
li small { grid-column: 2 }
.trait { font: 1.1rem/1.3 var(--serif) }

.stamp { border: 2px solid; border-radius: var(--radius); color: var(--faint); text-align: center }
.caught, .timid { color: var(--blue) }
.backward { color: var(--red) }
.timid, .missed { border-style: dashed }

@media (width >= 56rem) { .critique { grid-template-columns: minmax(0, 6fr) minmax(0, 5fr) } }
