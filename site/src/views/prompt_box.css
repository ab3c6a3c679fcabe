.prompter { margin-top: 0.4rem; font-size: 0.94rem; line-height: 1.35; }
p { margin: 0; }

button { min-height: 2rem; font-size: inherit; }
.ask { gap: 0.25rem; padding-inline: 0.55rem; border: 1px solid var(--paper-edge); background: var(--bright-paper); color: var(--ink); }
.ask:hover { border-color: var(--berry); }

.last-verse { margin: 0; padding: 0.5rem 1rem; border-bottom: 1px solid var(--rule); }
.chords { display: flex; flex-wrap: wrap; gap: 0.3rem; margin-block: 0.35rem; }
.star { color: var(--berry); }

.answer { display: grid; gap: 0.25rem; margin-top: 0.4rem; padding: 0.5rem 0.6rem; border-radius: 6px; background: var(--soft-gold); }
.answer i, .proviso, .legend { color: var(--faded-ink); font-style: italic; }
.cost { color: var(--berry); }
