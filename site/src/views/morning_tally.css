.tally {
  display: flex;
  flex-wrap: wrap;
  gap: 0.8rem 1.6rem;
  padding: 0.8rem 1rem;
  border: 1px solid var(--edge);
  background: var(--paper);
}

section { flex: 1 1 13rem; }
section:last-child { flex-grow: 4; }
h3 { margin: 0 0 0.25rem; font-size: 1.05rem; font-weight: 700; }
ul { margin: 0; padding: 0; font-size: 0.97rem; line-height: 1.25; list-style: none; }
li { margin: 0.15rem 0; white-space: normal; }
i { color: var(--soft-ink); }
