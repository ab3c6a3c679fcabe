.traffic { pointer-events: none; }
.courier { animation: carry 2.4s ease-in-out infinite; }

.heart {
  fill: var(--rose);
  stroke: var(--chalk);
  stroke-width: 2;
  stroke-linejoin: round;
  transform-origin: 0 -34px;
  animation: throb 0.7s ease-in-out infinite alternate;
}

@keyframes carry {
  from { translate: calc(var(--across) * -0.33) calc(var(--down) * -0.33); opacity: 0; }
  15%, 85% { opacity: 1; }
  to { translate: calc(var(--across) * 0.33) calc(var(--down) * 0.33); opacity: 0; }
}

@keyframes throb {
  to { scale: 1.2; }
}
