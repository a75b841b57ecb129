aside {
  position: sticky;
  top: 0;
  z-index: 10;
  display: flex;
  align-items: center;
  justify-content: center;
  gap: 0.5rem;
  margin-inline: -1rem;
  padding: 0.25rem 0.5rem;
  border-block: 1px solid var(--rule);
  background: var(--newsprint);
}

a { display: flex; align-items: center; gap: 0.3rem; color: var(--ink); font-weight: 600; line-height: 1.1 }
a :global(.portrait) { flex: none; width: 2rem }
select { width: auto; min-width: 0; background-color: var(--paper) }

@media print { aside { position: static } }
