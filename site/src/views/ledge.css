.ledge {
  display: grid;
  grid-template-columns: repeat(3, minmax(0, 1fr)) auto;
  gap: 0.5rem;
  min-height: 5.2rem;
  padding: 0.55rem 0.6rem;
  border-radius: 0 0 12px 12px;
  background: linear-gradient(var(--dark-wood), var(--wood) 18%, var(--dark-wood));
  box-shadow: 0 0.6rem 1.5rem #0008;
}

.first-tip {
  grid-column: 1 / -1;
  margin: 0;
  padding: 0.2rem 0.4rem;
  border-radius: 8px;
  background: var(--paper);
  color: var(--ink);
  font-size: 0.85rem;
  line-height: 1.15;
}

.job { position: relative; display: grid; }

.take-up {
  display: grid;
  align-content: center;
  justify-content: start;
  gap: 0.1rem;
  padding: 0.3rem 0.6rem;
  border: 2px solid transparent;
  border-radius: 8px;
  background: var(--slate);
  color: var(--chalk);
  text-align: start;
}

.take-up:hover { border-color: var(--dust); }
.take-up[aria-pressed="true"] { border-color: var(--gold); color: var(--gold); }

.job-title { font-size: 1.2rem; line-height: 1; }
.about { display: flex; flex-wrap: wrap; gap: 0 0.5rem; font-size: 0.9rem; line-height: 1.2; }
.effect { color: var(--dust); }
.clear { position: absolute; top: 0.15rem; right: 0.15rem; }

.lyrics {
  grid-column: span 3;
  display: grid;
  place-content: center;
  margin: 0;
  border-radius: 8px;
  background: var(--slate);
  font-size: 1.2rem;
  line-height: 1;
  text-align: center;
}

.baton {
  width: 10.5rem;
  height: auto;
  min-height: 2.8rem;
  border: 0;
  background: var(--gold);
  color: #33200f;
  font-size: 1.05rem;
  font-weight: bold;
  white-space: normal;
}

.baton:hover { filter: brightness(1.08); }

@media (width < 44rem) {
  .ledge { grid-template-columns: repeat(3, minmax(0, 1fr)); gap: 0.35rem; }
  .take-up { padding: 0.4rem; }
  .job-title { font-size: 1rem; }
  .about { flex-direction: column; }
  .clear { top: auto; bottom: 0.15rem; }
  .lyrics { min-height: 4.6rem; padding-inline: 0.4rem; }
  .baton { grid-column: span 3; width: auto; }
}

/* The look exempts the job in hand from a high-contrast theme, so the cards name its colours. */
@media (forced-colors: active) {
  .take-up { forced-color-adjust: none; border-color: ButtonText; background: ButtonFace; color: ButtonText; }
  .take-up:hover { border-color: Highlight; }
  .take-up:focus-visible { outline-color: CanvasText; }
  .take-up[aria-pressed="true"] { border-color: ButtonText; background: Highlight; color: HighlightText; }
  .effect, .holder { color: inherit; }
  .clear { background: ButtonFace; }
}
