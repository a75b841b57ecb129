.trio { grid-template-columns: 3fr 4fr 3fr; align-items: end; width: min(100%, 46rem) }
.verdict { text-align: center }
.meter { width: min(100%, 30rem); height: 0.5rem; margin: 0 auto 0.5rem; background: var(--rule) }
.meter div { height: 100%; background: var(--red); transition: width 0.25s }
.actions { justify-content: center }

/* The sentence changes length at each press, and mustn't move the buttons under the finger. */
@media (width < 64rem) { .verdict { min-height: 2.7em } }
@media (width < 40rem) { .verdict { min-height: 5.4em } }
