.figure {
  fill: none;
  stroke: currentColor;
  stroke-width: 2.2;
  stroke-linecap: round;
  stroke-linejoin: round;
}

.head { fill: color-mix(in srgb, currentColor 10%, var(--slate)); }
.robe { fill: color-mix(in srgb, currentColor 28%, var(--slate)); }
.hair { fill: color-mix(in srgb, currentColor 58%, var(--slate)); }
.apron { fill: var(--chalk); stroke: none; }
.features { stroke: var(--chalk); stroke-width: 1.6; }
.eyes { stroke: var(--chalk); stroke-width: 3.4; }
.mouth { fill: var(--slate); stroke: var(--chalk); stroke-width: 1.8; }

.faces { flex: none; width: auto; max-width: 100%; height: 2.5em; border-radius: 0.5em; background: var(--slate); }
