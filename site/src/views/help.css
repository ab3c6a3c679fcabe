p { margin: 0.5rem 0; }

.prologue { padding: 0.1rem 1rem; border-bottom: 1px solid var(--rule); font-size: 0.96rem; line-height: 1.35; }
.prologue p:first-child::first-letter { initial-letter: 2; margin-right: 0.3rem; color: var(--berry); }
.first-tip { padding: 0.4rem 0.6rem; border-radius: 6px; background: var(--half-gold); }

h2 { margin: 0; color: var(--berry); font-size: 1.8rem; text-align: center; }
dl { display: grid; grid-template-columns: auto 1fr; gap: 0.35rem 1rem; margin: 0; line-height: 1.35; }
dt { color: var(--berry); font-weight: bold; }
dt, dd { margin: 0; font-size: 1rem; }

.pencil-note { margin: 0.2rem 0 0; padding: 0; border: 0; color: var(--faded-ink); font-size: 0.88rem; font-style: italic; }
summary { padding: 0.1rem 0; font-weight: normal; }
ol, li { margin: 0; }
