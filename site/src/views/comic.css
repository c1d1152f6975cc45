.comic {
  display: flex;
  flex-wrap: wrap;
  gap: 0.6rem 0.7rem;
  margin: 0;
  padding: 0;
  list-style: none;
}

li {
  display: flex;
  flex: 1 1 15.5rem;
  max-width: 100%;
  margin: 0;
  animation: appear 300ms ease-out backwards;
}

li.absurd { flex-basis: 29rem; }

figure { display: flex; flex: 1; flex-direction: column; min-width: 0; margin: 0; }

.frame {
  position: relative;
  display: flex;
  flex: 1;
  flex-direction: column;
  min-height: 15rem;
  overflow: hidden;
  border: 2.5px solid var(--ink);
  isolation: isolate;
}

.frame :global(.scene) { width: 100%; height: 182px; margin-top: auto; overflow: visible; }

.frame::after { position: absolute; inset: 0; content: ""; pointer-events: none; }
.sky-rainy::after { background: repeating-linear-gradient(105deg, #fff0 0 21px, #fff6 22px, #fff0 23px); }
.sky-misty::after { background: linear-gradient(#fff0 30%, #fff4 70%, #fff9); }

.frame p { z-index: 1; width: fit-content; margin: 0; line-height: 1.2; }

/* The last bubble reaches down into the picture's sky, toward its speaker. */
.frame p:last-of-type { margin-bottom: -22px; }

.caption {
  padding: 0.25rem 0.55rem;
  background: var(--pale-butter);
  box-shadow: 0 0 0 1.5px var(--ink);
  font-size: 0.95rem;
  font-style: italic;
}

.frame .bubble {
  position: relative;
  min-width: 3.5rem;
  max-width: min(13.4rem, 92%);
  margin-top: 0.4rem;
  padding: 0.3rem 0.65rem;
  border: 1.5px solid var(--ink);
  border-radius: 1rem;
  background: white;
  font-family: var(--font-comic);
  font-size: 0.85rem;
  text-align: center;
}

/* Spare height goes above the bubbles, so that they stay near the people. */
.frame .bubble:first-child { margin-top: auto; }
.frame .caption:has(+ .bubble) { margin-bottom: auto; }
.frame .bubble + :global(.scene) { margin-top: 0; }
.frame:has(.bubble:first-child) { padding-top: 0.4rem; }

.bubble::after {
  position: absolute;
  bottom: -6.5px;
  width: 10px;
  height: 10px;
  border: solid var(--ink);
  border-width: 0 1.5px 1.5px 0;
  background: white;
  content: "";
  rotate: 45deg;
}

.frame .pim { margin-left: max(0.4rem, 50% - 7rem); }
.frame .reply { align-self: end; margin-right: max(0.4rem, 50% - 6.5rem); }
.pim::after { left: 1.4rem; }
.reply::after { right: 1.9rem; }

figcaption {
  display: flex;
  gap: 0.45rem;
  align-items: baseline;
  min-height: 1.6rem;
  margin: 0;
  padding: 0.2rem 0.1rem 0;
  color: var(--ink);
  font-size: 0.9rem;
  line-height: 1.2;

  time { color: var(--soft-ink); }
  b { color: var(--try-ink); }
}

.verdict { color: var(--leaf); font-weight: 700; line-height: 1; }
.verdict.failed { color: var(--jam); }

.absurd .frame { border-color: var(--jam); }

.blame {
  display: flex;
  flex: 0 0 12rem;
  flex-direction: column;
  gap: 0.6rem;
  justify-content: center;
  margin-bottom: 1.6rem;
  padding: 0.8rem;
  background: var(--jam);
  color: white;
  font-size: 0.98rem;
  line-height: 1.25;

  p { margin: 0; }
  p:first-child { font-style: italic; }
  button { align-self: start; outline-color: white; color: white; font-size: inherit; }
}

mark {
  z-index: 1;
  margin-left: -1.8rem;
  padding: 0.6rem 0.7rem;
  border: 2px solid var(--ink);
  border-radius: 5px;
  background: var(--butter);
  box-shadow: 3px 3px 0 var(--ink);
  color: var(--ink);
  font-size: 1.1rem;
  font-weight: 700;
  rotate: -3deg;
}

/* Left to itself, the browser would put the page's color behind the words, and it may be theirs. */
@media (forced-colors: active) {
  mark { border-color: CanvasText; background: Mark; box-shadow: none; color: MarkText; forced-color-adjust: none; }
}

@keyframes appear {
  from { opacity: 0; translate: 0 0.6rem; }
}

@media (prefers-reduced-motion: reduce) {
  li { animation: none; }
}

@container (width < 30rem) {
  li.absurd { flex-direction: column; }
  .blame { flex-basis: auto; margin-bottom: 0.5rem; }
  mark { margin-left: 0; }
}
