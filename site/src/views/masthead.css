header { display: flex; flex-wrap: wrap; align-items: center; justify-content: space-between; }
h1 { margin: 0; color: var(--gold); font-size: 1.9rem; line-height: 1; }

.tools { display: flex; flex-wrap: wrap; }
.tools button { color: var(--chalk); font-size: 0.92rem; }

@media (width < 44rem) {
  header { justify-content: center; }
  .tools { flex-basis: 100%; justify-content: space-around; margin-bottom: 0.3rem; }
  .tools button { flex-direction: column; gap: 0.1rem; height: auto; padding: 0.3rem; font-size: 0.75rem; }
}
