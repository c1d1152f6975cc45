/* The desk stays in view down the left, while the book scrolls beside it. */
main {
  display: grid;
  grid-template: "desk masthead" auto "desk book" 1fr / 26.5rem minmax(0, 1fr);
  min-height: 100dvh;
  background: var(--table);
  color: var(--ink);
}

.masthead, #book { width: 100%; max-width: 76rem; margin-inline: auto; }

.masthead {
  display: flex;
  grid-area: masthead;
  gap: 0.7rem;
  align-items: center;
  padding: 1rem 1.4rem 0;

  svg { flex: none; width: 3.2rem; }
  h1 { margin: 0; font-size: clamp(1.6rem, 4vw, 2.5rem); font-style: italic; font-weight: 700; }
}

.desk {
  position: sticky;
  top: 0;
  display: flex;
  flex-direction: column;
  grid-area: desk;
  gap: 0.5rem;
  height: 100dvh;
  padding: 0.7rem 0.9rem 0.9rem;
  overflow-y: auto;
  border-right: 2.5px solid var(--ink);
  background: var(--paper);
}

#book { grid-area: book; padding: 0.8rem 1.4rem 2.5rem; container-type: inline-size; }

[role=tablist] {
  display: flex;
  flex-wrap: wrap;
  gap: 0.35rem;
  margin-bottom: 1rem;
  overflow: visible;
  border: 0;
  box-shadow: none;
}

[role=tab] { flex: 1 0 3rem; height: auto; margin: 0; padding: 0; border: 0; box-shadow: none; }
[role=tabpanel] { margin: 0; padding: 0; }

.leaf-tab {
  display: flex;
  flex: 1;
  gap: 0.25rem;
  align-items: center;
  justify-content: center;
  height: 2.3rem;
  padding: 0 0.4rem;
  border: 1.5px solid var(--soft-ink);
  border-radius: 6px;
  background: var(--paper);
  color: var(--ink);
  font-weight: 700;

  small { color: inherit; }
}

[aria-selected=true] > .leaf-tab { border: 2.5px solid var(--ink); box-shadow: 0 3px 0 var(--ink); translate: 0 -2px; }

.out-of-date {
  position: sticky;
  top: 0.5rem;
  z-index: 2;
  margin: 0 0 0.8rem;
  padding: 0.4rem 0.8rem;
  border: 2px dashed var(--ink);
  background: var(--pale-butter);
}

.grade-perfect { background: var(--butter); }
.grade-muddled { background: var(--pale-butter); }
.grade-no_butter { background: #f3d5cb; }

.to-desk { display: none; }

/* With no room beside the book, the desk goes below it, and a floating button leads there. */
@media (width < 54rem) {
  .to-desk {
    position: sticky;
    bottom: 0.8rem;
    z-index: 2;
    display: flex;
    margin: 1rem 0 0 auto;
    border: 2px solid var(--paper);
    background: var(--ink);
    font-weight: 700;
  }

  #book { padding-bottom: 1rem; }
  .masthead svg { width: 2.4rem; }
  main { grid-template: "masthead" auto "book" auto "desk" 1fr / minmax(0, 1fr); }
  .masthead, #book { padding-inline: 0.8rem; }
  .desk { position: static; border-top: 2.5px solid var(--ink); border-right: 0; }
}
