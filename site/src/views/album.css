h2 { margin: 0; color: var(--berry); font-size: 1.8rem; text-align: center; }
.totals { margin: 0; color: var(--faded-ink); text-align: center; }

ul { margin: 0.9rem 0 0; padding: 0; list-style: none; }
li { margin: 0; border: 1px dashed var(--paper-edge); color: var(--faded-ink); }
li.found { border-color: transparent; color: var(--ink); box-shadow: 0 2px 6px #0003; }

.snapshots { display: grid; grid-template-columns: repeat(auto-fill, minmax(12rem, 1fr)); gap: 0.7rem; }
.snapshots li { display: grid; place-content: center; justify-items: center; gap: 0.15rem; padding: 0.5rem; line-height: 1.25; text-align: center; }
.snapshots li:not(.found) { filter: grayscale(1); }
.snapshots i { font-size: 0.88rem; }
.snapshots .found { background: var(--bright-paper); rotate: -1deg; }
.snapshots .found:nth-child(even) { rotate: 1.2deg; }

.tickets { display: flex; flex-wrap: wrap; justify-content: center; gap: 0.4rem; font-size: 0.92rem; }
.tickets li { padding: 0.15rem 0.6rem; border-radius: 4px; }
.tickets .found { background: var(--gold); }
