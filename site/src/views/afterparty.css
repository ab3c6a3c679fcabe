.afterparty { padding: 0.7rem 1rem; line-height: 1.4; }

h2, h3 { margin: 0; color: var(--berry); font-size: 1.7rem; line-height: 1; text-align: center; }
h3 { margin-top: 1rem; font-size: 1.35rem; }
p { margin: 0.5rem 0; }

.harmony, .farewell { color: var(--faded-ink); font-style: italic; text-align: center; }
.basses { padding: 0.4rem 0.6rem; border-radius: 6px; background: #d7e8f5; }
.epilogue { padding-left: 0.7rem; border-left: 3px solid var(--rose); }

.near-miss {
  display: flex;
  gap: 0.6rem;
  align-items: center;
  padding: 0.4rem 0.5rem;
  border: 1px dashed var(--faded-ink);
  border-radius: 6px;
  color: var(--faded-ink);
  font-size: 0.96rem;
  font-style: italic;
  line-height: 1.25;
}

.landing { display: grid; gap: 0.3rem; padding-block: 0.55rem; border-top: 1px solid var(--rule); }
h3 + .landing { border-top: 0; }
.landing p { margin: 0; font-size: 0.96rem; }
.night { display: flex; gap: 0.6rem; align-items: center; line-height: 1.25; }
