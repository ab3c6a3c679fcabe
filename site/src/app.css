.hall {
  max-width: 100rem;
  margin-inline: auto;
  padding: 0.4rem 1rem 1rem;
}

h1 { margin: 0; color: var(--gold); font-size: 2rem; line-height: 1; }
