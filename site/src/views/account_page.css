article { display: grid; grid-template-columns: minmax(0, 1fr); gap: 0.8rem; }
h2 { margin: 0; font-size: 1.6rem; font-weight: 700; }

.finale {
  overflow: hidden;
  border: 2.5px solid var(--ink);

  p {
    width: fit-content;
    margin: 0 0 0 auto;
    padding: 0.35rem 0.9rem;
    background: var(--pale-butter);
    box-shadow: 0 0 0 2px var(--ink);
    font-size: 1.2rem;
    font-style: italic;
  }

  svg { display: block; width: 100%; }
}

.totals { display: flex; flex-wrap: wrap; gap: 0.5rem; margin: 0; text-align: center; }
.totals div { flex: 1 1 9rem; }
dt { color: var(--soft-ink); }
dd { margin: 0; font-size: 1.8rem; font-weight: 700; line-height: 1.1; }

.ledger { --background: var(--paper); margin: 0; padding: 0 0.8rem; border: 1px solid var(--edge); background: var(--paper); }
