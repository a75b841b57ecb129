.features { display: grid; grid-template-columns: repeat(4, minmax(0, 1fr)); gap: 0.4rem; width: min(100%, 34rem); margin-inline: auto }
button { padding-inline: 0.25rem; border: 1px solid var(--rule); background: var(--paper) }
button:hover { border-color: var(--red) }
button[aria-pressed="true"] { border-color: var(--red); background: var(--red); color: white }

@media (width < 30rem) {
  .features { gap: 0.25rem }
  button { padding-inline: 0; font-size: 0.75rem; line-height: 1.1; white-space: normal }
}
