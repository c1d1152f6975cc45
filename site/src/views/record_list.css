h3 { margin: 0 0 0.4rem; font-size: 1.2rem; font-weight: 700; }
p { margin: 0; color: var(--soft-ink); font-style: italic; }
ul { display: flex; flex-wrap: wrap; gap: 0.4rem; margin: 0; padding: 0; list-style: none; }
li { margin: 0; }
button { gap: 0.3rem; border: 1.5px solid var(--soft-ink); background: var(--paper); font-weight: 400; }
button[aria-current=true] { border-color: var(--ink); background: var(--butter); }
