h3 { margin-top: 0.5rem; text-align: center }
.scores { display: grid; grid-template-columns: repeat(4, minmax(0, 1fr)); gap: 0.5rem; width: min(100%, 40rem); margin: 0 auto; text-align: center }
.scores div { display: grid; align-content: space-between }
dt { color: var(--faint) }
dd { margin: 0; font: 600 clamp(1.1rem, 4vw, 1.6rem) var(--serif) }
