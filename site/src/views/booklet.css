.booklet { width: min(46rem, 100vw - 1rem); max-width: none; background: var(--paper); color: var(--ink); }
.close { position: absolute; top: 0.4rem; right: 0.4rem; }
