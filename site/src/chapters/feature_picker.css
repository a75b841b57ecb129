.features { display: grid; grid-template-columns: repeat(auto-fill, minmax(6.2rem, 1fr)); gap: 0.4rem }
button { padding-inline: 0.25rem; border: 1px solid var(--rule); background: var(--paper) }
button:hover { border-color: var(--red) }
button[aria-pressed="true"] { border-color: var(--red); background: var(--red); color: white }
