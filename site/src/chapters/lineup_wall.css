/* The stripes are the height chart on a police station's wall. */
.wall {
  display: grid;
  grid-template-columns: repeat(6, minmax(0, 1fr));
  gap: 0.25rem;
  padding: 0.4rem;
  border-block: 2px solid var(--ink);
  background: repeating-linear-gradient(transparent 0 23px, var(--rule) 23px 24px), var(--newsprint);
}

.tile:disabled { opacity: 1; cursor: default }
.tile:enabled:hover { border-color: var(--ink) }
.vacant, .vacant:hover { border-color: transparent; cursor: default }
.placard { display: grid; place-items: center; width: 90%; min-height: 2.6em; background: var(--ink); color: var(--paper); font-weight: 600 }
.tile.culprit { border-color: var(--blue); background: #e3f0fa }
.culprit .placard { background: var(--blue) }
.mistaken .placard { background: var(--red); text-decoration: line-through }

@media (width < 40rem) {
  .wall { grid-template-columns: repeat(3, minmax(0, 1fr)) }
}
