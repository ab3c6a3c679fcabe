.squeaky {
  display: inline-block;
  max-width: 100%;
  height: auto;
  vertical-align: middle;
}

.strokes {
  fill: none;
  stroke: currentColor;
  stroke-width: 1.4;
  stroke-linecap: round;
  stroke-linejoin: round;
}
