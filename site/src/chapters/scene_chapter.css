.scenes { display: grid; grid-template-columns: repeat(4, minmax(0, 1fr)); gap: 0.6rem }
.tile { padding: 0.7rem 0.4rem; font-size: 0.9rem; line-height: 1.35 }
.tile:not([aria-pressed="true"]) { border-color: var(--rule) }
.tile b { font: 600 1.05rem/1.2 var(--serif) }
.tile :global(.portrait) { max-width: 12rem; margin: auto 0 0.3rem; padding-top: 0.4rem }
.verdict { text-align: center }

@media (width < 44rem) {
  .scenes { grid-template-columns: repeat(2, minmax(0, 1fr)) }
  .tile { font-size: 0.8rem }
}
