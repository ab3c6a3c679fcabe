.hall {
  --programme-width: 22.5rem;

  /* The slate is as large as it can be with its ledge still on the screen. app.stet sets
     the drawing's size from chalk/layout.stet. */
  --slate-width: max(43rem, (100dvh - 13rem) * var(--drawing-width) / var(--drawing-height));

  max-width: calc(var(--slate-width) + var(--programme-width) + 3.5rem);
  margin-inline: auto;
  padding: 0.3rem clamp(0.3rem, 1.5vw, 1rem) 0.5rem;
  background: none;
  color: var(--chalk);
}

main { display: grid; grid-template-columns: minmax(0, 1fr); gap: 1rem; }

@media (width >= 64rem) {
  main { grid-template-columns: minmax(0, 1fr) var(--programme-width); }
}
