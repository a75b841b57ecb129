/* The faces stay under the bar while she works, so the focus has to clear them too. */
.sheets { position: sticky; top: 2.9rem; z-index: 1; margin-inline: -0.25rem; padding: 0.4rem 0.25rem; background: var(--paper) }
.clock { margin: 0; font-size: 1.1rem; font-weight: 700; line-height: 1.3; font-variant-numeric: tabular-nums; text-align: center }
.trio { gap: 0.25rem; max-width: min(34rem, 64vh) }
.tools :global(*) { scroll-margin-top: calc(8.5rem + min(14rem, 26vh, 36vw)) }
figcaption { font-size: 0.9rem }

.tools { --gap: 0.75rem; margin-block: 0.25rem 0.75rem }

/* There's always room for three sliders, so that nothing moves under the finger. */
.pushes { display: grid; grid-auto-rows: minmax(4rem, auto); gap: 0.8rem; width: min(100%, 34rem); margin-inline: auto }
.vacant { display: grid; place-items: center; border: 1px dashed var(--rule) }
.push { display: grid; grid-template-columns: auto auto; align-items: baseline; align-content: center; line-height: 1.25 }
.push input { grid-column: 1 / -1; width: 100%; height: 1.75rem; margin-block: -0.15rem; accent-color: var(--red) }
.limit, .extreme:last-child { text-align: right }

@media (width >= 56rem), (width >= 34rem) and (orientation: landscape) {
  .board { display: grid; grid-template: auto 1fr / minmax(0, 6fr) minmax(16rem, 5fr); align-items: start; gap: 0.75rem clamp(0.75rem, 3vw, 2rem) }
  .trio { max-width: 110vh }
  .tools { grid-area: 1 / 2 / 3; margin: 0 }
  .tools :global(*) { scroll-margin-top: 4rem }
}

/* On a phone that's on its side, the picker has only half of the width. */
@media (width < 56rem) and (orientation: landscape) {
  .tools :global(.features button) { padding-inline: 0; font-size: 0.75rem; line-height: 1.1; white-space: normal }
}
