.note {
  position: relative;
  display: grid;
  grid-template-columns: minmax(0, 2fr) minmax(0, 3fr);
  align-items: center;
  gap: 1rem 2rem;
  max-width: 46rem;
  margin: 2.25rem auto 3rem;
  rotate: -0.7deg;
}

/* This is the pin. */
.note::before {
  content: "";
  position: absolute;
  top: -0.5rem;
  left: calc(50% - 0.55rem);
  width: 1.1rem;
  height: 1.1rem;
  border-radius: 50%;
  background: var(--red);
  box-shadow: 1px 2px 2px #0005;
}

ol { margin: 0; padding-left: 1.4rem; font: 1.15rem/1.4 var(--serif) }
li { margin-bottom: 0.6rem }
li::marker { color: var(--red); font-style: italic }
p.colophon { padding-top: 1rem; border-top: 1px solid var(--rule); color: var(--faint); font-size: 0.95rem }

@media (width < 40rem) {
  .note { grid-template-columns: minmax(0, 1fr) }
  figure { width: 60%; margin: 0.75rem auto 0 }
}
