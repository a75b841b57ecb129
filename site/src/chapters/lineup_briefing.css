.briefing { display: grid; grid-template-columns: minmax(0, 13rem) minmax(0, 26rem); justify-content: center; align-items: center; gap: 2rem; scroll-margin-bottom: 0.25rem }
.verdict { min-height: 2.7em; outline: none }

.face-down {
  display: grid;
  place-items: center;
  border: 1px solid var(--rule);
  background: var(--newsprint);
  color: var(--faint);
  font: italic 4rem var(--serif);
}

@media (width < 40rem) {
  .briefing { grid-template-columns: 2fr 3fr; gap: 0.75rem }
  .verdict { min-height: 5.4em; font-size: 1rem }
}
