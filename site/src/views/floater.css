.floater { transition: transform var(--glide); }
.ribbon { fill: none; stroke: currentColor; stroke-width: 1.2; opacity: 0.16; pointer-events: none; }

.singer { cursor: pointer; outline: none; -webkit-tap-highlight-color: transparent; }
.target { fill: transparent; }
.singer:hover .target { fill: #ffffff0f; }
.singer:focus-visible .target { stroke: var(--gold); stroke-width: 2.5; }

.spotlight { fill: var(--faint-gold); stroke: var(--half-gold); stroke-width: 2; }
.thought:not(.sought) :global(.token) { scale: 0.92; }
.sought :global(.token) { scale: 1.15; filter: drop-shadow(0 0 5px var(--gold)); }

.heart {
  fill: var(--rose);
  stroke: var(--chalk);
  stroke-width: 2;
  stroke-linejoin: round;
  transform-origin: 27px -34px;
  animation: throb 0.7s ease-in-out infinite alternate;
  pointer-events: none;
}

@keyframes throb {
  to { scale: 1.2; }
}

/* A singer swings from the head, which stays exactly on its note. */
.sway { scale: 1.15; animation: sway 3.1s ease-in-out infinite alternate; }

@keyframes sway {
  from { rotate: -4deg; }
  to { rotate: 4deg; }
}

.singing :global(.mouth) { transform-origin: 0 10px; animation: sing 0.29s ease-in-out infinite alternate; }

@keyframes sing {
  to { scale: 1.3 1.8; }
}
