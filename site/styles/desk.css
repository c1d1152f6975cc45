/* The writing desk. These rules are global because they restyle Stet's tree and menus. */
[data-mode=do_all] { --mode-ink: var(--all-ink); --mode-paper: var(--all-paper); }
[data-mode=try_each] { --mode-ink: var(--try-ink); --mode-paper: var(--try-paper); }

.desk > * { flex: none; }

.desk > header {
  display: flex;
  gap: 0.2rem;
  align-items: center;

  h2 { margin: 0; font-size: 1.4rem; font-weight: 700; }
}

.card-count { flex: 1; margin: 0.25rem 0 0 0.5rem; color: var(--soft-ink); font-style: italic; }

.desk .card-tree, .desk .no-cards {
  flex: 1 1 0;
  min-height: 9rem;
  margin: 0;
  padding-block: 0.4rem;
  border-radius: 6px;
  background: var(--table);
}

.unreadable { margin: 0; padding: 0.4rem 0.8rem; border: 2px dashed var(--ink); background: var(--pale-butter); }

.no-cards { display: grid; place-items: center; padding-inline: 3rem; font-style: italic; text-align: center; }

.card-tree {
  overflow: auto;

  .tree-row { min-width: max-content; height: 34px; background-color: transparent; }
  .tree-row > :first-child { position: relative; left: 4px; z-index: 1; }
  .tree-text { position: relative; display: flex; align-items: center; height: 34px; overflow: visible; }
  [aria-selected=true] .slip { outline: 2.5px solid var(--ink); outline-offset: -1px; }
}

.spines {
  position: absolute;
  top: -3px;
  right: 100%;
  display: flex;
  height: 34px;

  span { width: 12px; margin-right: 4px; border-left: 2px solid var(--mode-ink); background: var(--mode-paper); }
}

.slip {
  display: flex;
  flex: 1;
  gap: 0.3rem;
  align-items: center;
  height: 29px;
  padding: 0 0.5rem 0 0.4rem;
  border: 1px solid var(--edge);
  border-radius: 4px;
  background: var(--paper);
  box-shadow: 0 1.5px 0 #33261c22;
  color: var(--ink);
  font-size: 1rem;
  white-space: nowrap;
  cursor: grab;
  scroll-margin-inline: 26px 8px;

  i { color: var(--soft-ink); font-size: 0.9rem; }
  .in-try_each { color: var(--try-ink); font-weight: 700; }
  .words { flex: 1; }
}

.slip[data-mode] {
  border-color: var(--mode-ink);
  border-left-width: 2px;
  border-bottom-left-radius: 0;
  background: var(--mode-paper);

  .words { color: var(--mode-ink); font-weight: 700; }
}

.slip.untried { border-style: dashed; background: none; box-shadow: none; color: var(--soft-ink); }
.slip.culprit { border-color: var(--jam); background: var(--butter); }

/* A high-contrast theme drops the page's colors, so a culprit takes the theme's highlighter. */
@media (forced-colors: active) {
  .card-tree .slip.culprit {
    border-color: CanvasText;
    outline-color: CanvasText;
    background: Mark;
    box-shadow: none;
    forced-color-adjust: none;

    * { color: MarkText !important; }
  }
}

.card-tools {
  display: flex;
  flex-wrap: wrap;
  gap: 0.1rem;
  align-items: center;
  align-content: start;
  min-height: 4.2rem;

  p { width: 100%; margin: 0; color: var(--soft-ink); font-size: 0.95rem; font-style: italic; line-height: 1.2; }
  .idle { padding: 0.9rem 1.5rem 0; text-align: center; }
  > button { color: var(--ink); }
}

@media (width < 26rem) {
  .pile { padding: 0 0.3rem; font-size: 0.92rem; }
}

.desk .send {
  height: 2.8rem;
  border: 2px solid var(--ink);
  box-shadow: 0 3px 0 var(--ink);
  font-size: 1.25rem;
  font-weight: 700;
}

.deck {
  display: flex;
  flex-wrap: wrap;
  gap: 0.3rem;
  padding-top: 0.4rem;
  border-top: 3px double var(--edge);
}

.destination {
  display: flex;
  gap: 0.5rem;
  align-items: baseline;
  width: 100%;
  height: 1.4rem;
  margin: 0;
  font-size: 0.95rem;
  white-space: nowrap;

  span { overflow: hidden; font-weight: 700; text-overflow: ellipsis; }
  button { flex: none; font-size: inherit; }
}

.pile {
  flex: 1 1 auto;
  height: 1.85rem;
  min-height: 0;
  padding: 0 0.5rem;
  border: 1px solid var(--mode-ink, var(--edge));
  border-radius: 4px;
  background: var(--mode-paper, var(--paper));
  box-shadow: 0 2px 0 var(--mode-ink, var(--edge));
  color: var(--mode-ink, var(--ink));
  font-size: 0.97rem;

  &[data-mode] { flex-basis: 45%; font-weight: 700; }
  &:hover:enabled { background: var(--pale-butter); }
}
