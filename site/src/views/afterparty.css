.afterparty { padding: 0.7rem 1rem; line-height: 1.4; }

h2, h3 { margin: 0; color: var(--berry); font-size: 1.7rem; line-height: 1; text-align: center; }
h3 { margin-top: 1rem; font-size: 1.35rem; }
p { margin: 0.5rem 0; }

.harmony, .farewell { color: var(--faded-ink); font-style: italic; text-align: center; }
.basses { padding: 0.4rem 0.6rem; border-radius: 6px; background: #d7e8f5; }
.epilogue { padding-left: 0.7rem; border-left: 3px solid var(--rose); }

.huddle { display: grid; grid-template-columns: minmax(0, 1fr); justify-items: start; gap: 0.3rem 0.6rem; padding-block: 0.55rem; border-top: 1px solid var(--rule); }
.huddle.alone { grid-template-columns: auto 1fr; align-items: center; }
.huddle p { margin: 0; font-size: 0.96rem; }
