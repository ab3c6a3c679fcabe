.prompter { margin-top: 0.4rem; font-size: 0.94rem; line-height: 1.35; }
p { margin: 0; }

.answer { display: grid; gap: 0.25rem; margin-top: 0.4rem; padding: 0.5rem 0.6rem; border-radius: 6px; background: #f7d07055; }
.answer i, .proviso { color: var(--faded-ink); font-style: italic; }
.cost { color: var(--berry); }
