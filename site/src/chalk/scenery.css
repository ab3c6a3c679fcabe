.scenery {
  fill: none;
  stroke: var(--chalk);
  stroke-width: 2;
  stroke-linecap: round;
  stroke-linejoin: round;
}

.stave-line { opacity: 0.3; }
.clef { stroke-width: 5; opacity: 0.55; }
.rafters { stroke: #d9a878; opacity: 0.3; }
.audience { opacity: 0.28; }
.goose { color: var(--dust); }
.neck { fill: color-mix(in srgb, var(--chalk) 22%, var(--slate)); }
.beak { fill: color-mix(in srgb, orange 45%, var(--slate)); stroke: orange; }

@media (forced-colors: active) {
  .stave-line { opacity: 0.6; }
}
