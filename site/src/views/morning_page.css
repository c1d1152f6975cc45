article { display: grid; grid-template-columns: minmax(0, 1fr); gap: 0.8rem; }

header, footer { display: flex; flex-wrap: wrap; gap: 0.5rem 1rem; justify-content: space-between; }
header { align-items: center; }
footer { align-items: start; }

hgroup { flex: 1 1 20rem; }
h2 { margin: 0; font-size: 1.6rem; font-weight: 700; }
hgroup p { margin: 0; color: var(--soft-ink); font-style: italic; }

.stamp {
  margin: 0;
  padding: 0.2rem 0.7rem;
  border: 2px solid var(--ink);
  border-radius: 5px;
  font-weight: 700;
  rotate: -2deg;
}

details, footer button { border: 1.5px solid var(--ink); border-radius: 6px; background: var(--paper); }
details { flex: 0 1 auto; max-width: 36rem; margin: 0; padding: 0 0.8rem; }
details p { margin: 0 0 0.6rem; }
summary { gap: 0.8rem; min-height: 2.3rem; padding: 0; }
footer button { height: 2.45rem; font-weight: 700; }

.dawn {
  display: grid;
  grid-template-columns: repeat(auto-fit, minmax(16rem, 1fr));
  gap: 0.7rem;

  p {
    display: grid;
    place-items: center;
    margin: 0;
    padding: 2rem;
    border: 2.5px dashed var(--soft-ink);
    font-style: italic;
    text-align: center;
  }
}
