.chapter, .blank { padding: 0.6rem 1rem; }
.chapter { border-bottom: 3px double var(--rule); line-height: 1.4; animation: turn-up 0.6s; }
.blank, .hush { color: var(--faded-ink); font-style: italic; }

h2 {
  margin: 0;
  color: var(--faded-ink);
  font-size: 0.8rem;
  letter-spacing: 0.15em;
  text-align: center;
  text-transform: uppercase;
}

h3 { margin: 0.2rem 0; color: var(--berry); font-size: 1.35rem; line-height: 1; text-align: center; }
p { margin: 0.5rem 0; }

.scene { margin-block: 0.5rem 0.8rem; }
.vignette { display: grid; justify-content: center; font-size: 1.8rem; }
.sequel, .mishap { padding: 0.4rem 0.6rem; border-radius: 6px; background: #fff9; font-size: 0.94rem; }
.mishap { color: var(--berry); }

.rumour { margin-top: 0.45rem; padding-top: 0.45rem; border-top: 1px solid var(--rule); font-size: 0.94rem; }
q { display: block; color: var(--faded-ink); font-style: italic; }

@keyframes turn-up {
  from { opacity: 0; translate: 0 0.8rem; }
}
