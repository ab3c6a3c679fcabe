.business { margin: 0; padding: 0; list-style: none; }

li { margin: 0; padding: 0.5rem 1rem; border-bottom: 1px solid var(--rule); }
li:has([aria-expanded="true"]) { background: #fff8; box-shadow: inset 4px 0 #d9a520; }
p { margin: 0.25rem 0 0; font-size: 0.94rem; line-height: 1.35; }

.summary { display: flex; gap: 0.6rem; align-items: center; justify-content: start; width: 100%; text-align: start; line-height: 1.15; }
.summary:hover .title { text-decoration: underline; }
.title { display: block; font-size: 1.05rem; }
.pair, .standing { color: var(--faded-ink); }
.pair { font-size: 0.94rem; }

.mending .standing, .warning-words { color: var(--berry); font-weight: bold; }
.dormant .summary, .lost .summary { filter: grayscale(1); opacity: 0.8; }
.lost .title { text-decoration: line-through; }
