/* The page's frame: the top bar, the drawing board and the column beside it. */
:root {
  --sheet: #0f2c4f;
  --floor: #17406f;
  --ink: #e4efff;
  --faint-ink: #a3c0e6;
  --good: #3ddc97;
  --bad: #ff5d5d;
  --gold: #ffc94a;
  --pane: #2aa5ff;
  --heat: #e8923f;
  --barred: #6f7785;
  --in-floor: #8a48e8;
}

.app {
  max-width: 1680px;
  margin: 0 auto;
  padding: 0 1.25rem 1.25rem;
}

.top-bar {
  display: flex;
  flex-wrap: wrap;
  align-items: center;
  gap: 0.5rem 1.75rem;
  padding: 0.75rem 0;
}

.top-bar h1 {
  display: flex;
  align-items: center;
  gap: 0.6rem;
  margin: 0;
  font-size: 1.2rem;
}

.top-bar h1 svg {
  box-sizing: content-box;
  padding: 0.4rem;
  border-radius: 0.5rem;
  background: var(--sheet);
  color: var(--gold);
}

.tools { --gap: 0.35rem; margin-inline-start: auto; }

/* The board is as wide as it can be while all of it fits in the window. */
.workspace {
  display: grid;
  grid-template-columns: minmax(0, max(32rem, (100dvh - 9.5rem) * 4 / 3)) minmax(37%, 1fr);
  align-items: start;
  gap: 1.5rem;
  padding: 0;
}

.board {
  position: sticky;
  top: 0.75rem;
  overflow: hidden;
  border-radius: 0.9rem;
  background: var(--sheet);
  color: var(--ink);
}

.side { display: grid; gap: 1rem; }

.board-bar {
  display: flex;
  flex-wrap: wrap;
  align-items: center;
  gap: 0.5rem;
  min-height: 3.5rem;
  padding: 0.5rem 1rem;
  background: rgb(0 0 0 / 0.25);
}

.board-bar p { flex: 1 1 10rem; margin: 0; color: var(--faint-ink); }
.board-bar button { border-color: #3a6397; background: var(--floor); color: var(--ink); }
.board-bar button:hover { border-color: var(--faint-ink); }
.board-bar .refusal { color: var(--gold); font-weight: 600; }
.board-bar strong { color: var(--ink); }

.help { width: 36rem; }
.help ul { display: grid; gap: 0.3rem; padding-inline-start: 1.2rem; }

@media (max-width: 960px) {
  .app { padding: 0 0.75rem 1rem; }
  .workspace { grid-template-columns: minmax(0, 1fr); gap: 1rem; }
  .board { position: static; }
}

@media (max-width: 600px) {
  .top-bar { column-gap: 0.25rem; }
  .top-bar h1 { flex-basis: 100%; }
  .tools { --gap: 0rem; }
  .board-bar { justify-content: end; row-gap: 0; padding-inline: 0.75rem; font-size: 0.8rem; }
  .board-bar p { flex-basis: 100%; min-height: 2lh; }
}
