.guide { display: grid; gap: 1rem; }

.cover {
  border: 2.5px solid var(--ink);
  overflow: hidden;

  p {
    width: fit-content;
    margin: 0;
    padding: 0.35rem 0.9rem;
    border: solid var(--ink);
    border-width: 0 2px 2px 0;
    background: var(--pale-butter);
    font-size: 1.2rem;
  }

  svg { display: block; width: 100%; }
}

dl, ol { display: grid; gap: 0.75rem 1.25rem; margin: 0; padding: 0; line-height: 1.3; }
dl { grid-template-columns: repeat(auto-fit, minmax(8.5rem, 1fr)); }
dt { color: var(--ink); font-size: 1.1rem; font-weight: 700; }
dd { margin: 0; color: var(--soft-ink); font-size: 1rem; }

ol {
  grid-template-columns: repeat(auto-fit, minmax(13rem, 1fr));
  padding-top: 1rem;
  border-top: 3px double var(--soft-ink);
  list-style: none;
}

li { margin: 0; counter-increment: step; font-size: 1rem; }
h3 { margin: 0 0 0.2rem; color: var(--jam); font-size: 1.15rem; font-weight: 700; }
h3::before { content: counter(step) ". "; }
