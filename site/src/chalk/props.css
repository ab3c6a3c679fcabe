.prop {
  fill: none;
  stroke: var(--gold);
  stroke-width: 3;
  stroke-linecap: round;
  stroke-linejoin: round;
}

.cake { fill: #8a4b22; stroke-width: 2; }
.icing { fill: var(--chalk); stroke: none; }
.currants { stroke: #2a1408; stroke-width: 3.5; }
.cherry { fill: #f0484f; stroke: none; }
