.programme {
  display: flex;
  flex-direction: column;
  overflow: hidden;
  border-radius: 6px;
  background: var(--paper);
  color: var(--ink);
  box-shadow: 0 0.6rem 1.5rem #0008;
}

.tally {
  margin: 0;
  padding: 0.4rem 1rem;
  background: var(--berry);
  color: var(--paper);
  font-weight: bold;
  letter-spacing: 0.03em;
  text-align: center;
}

.leaves { flex: none; justify-content: center; margin: 0; }

/* In a high-contrast theme, the look fills the open tab and chooses a colour to go on it. */
@media not (forced-colors: active) {
  .leaves :global([aria-selected="true"]) { color: var(--berry); }
}

.leaf { position: relative; flex: 1; min-height: 0; margin: 0; padding: 0; overflow-y: auto; }

/* Beside the slate, the programme takes the slate's height, and scrolls. */
@media (width >= 64rem) {
  .programme { contain: size; }
}
