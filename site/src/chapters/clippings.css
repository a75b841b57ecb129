.plate { --gap: 0.5rem; text-align: center }
ol { display: flex; flex-wrap: wrap; justify-content: center; gap: 0.75rem; margin: 0.5rem 0 0; padding: 0 }

li {
  display: flex;
  flex-direction: column;
  align-items: center;
  width: min(9.75rem, 50% - 0.4rem);
  margin: 0;
  padding: 0.5rem 0.3rem;
  border: 1px solid var(--rule);
  background: var(--newsprint);
  line-height: 1.3;
}

.outcome { margin-top: auto; padding-block: 0.3rem 0.4rem }
.actions { flex-direction: column; align-items: stretch; gap: 0.4rem }
