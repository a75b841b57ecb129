header { padding: 2.5rem 0 3.5rem; text-align: center }
h1 { margin: 0.3rem 0 0; font-size: clamp(2.4rem, 6.5vw, 4.6rem); line-height: 1.02; letter-spacing: -0.02em }
h1 em { color: var(--red) }

.parade {
  display: grid;
  grid-template-columns: 3fr 3fr 4fr 5fr;
  align-items: end;
  gap: 1rem;
  max-width: min(60rem, 125vh);
  margin: 0.5rem auto 1.5rem;
}

.standfirst { max-width: 42rem; margin: 0 auto 1.25rem; font-size: 1.3rem; line-height: 1.45; text-wrap: balance }
.actions { justify-content: center }

@media (width < 40rem) {
  .parade { grid-template-columns: 1fr 1fr; gap: 0.5rem 1rem; margin-top: 1rem }
  .aside { width: 65%; margin-inline: auto }
  .standfirst { font-size: 1.1rem }
}
