.finale { animation: swell 1.5s; }
.chord-note { stroke: var(--gold); stroke-width: 30; stroke-linecap: round; opacity: 0.13; }
.letter { color: #8d9a94; }
.letter.in-tune { color: var(--gold); }
.flag { fill: currentColor; fill-opacity: 0.4; stroke: currentColor; stroke-width: 2; stroke-linejoin: round; }

@keyframes swell {
  from { opacity: 0; }
}
