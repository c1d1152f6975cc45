.round-bar {
  display: flex;
  flex-wrap: wrap;
  gap: 0.4rem 1rem;
  align-items: center;
  justify-content: space-between;
  margin-bottom: 0.7rem;
}

p { margin: 0; }
.round b { margin-right: 0.4rem; font-size: 1.3rem; }
.round i { color: var(--soft-ink); }

form { display: flex; flex-direction: row; gap: 0.35rem; align-items: center; margin: 0; }
input, button { height: 2.3rem; border: 1.5px solid var(--ink); background: var(--paper); }
input { width: 4.6rem; text-align: center; }
button { font-weight: 700; }

.unreadable { width: 100%; }
.refusal { width: 100%; color: var(--jam); font-weight: 700; }
