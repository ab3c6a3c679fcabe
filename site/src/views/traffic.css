.traffic { pointer-events: none; }
.courier { animation: carry 2.4s ease-in-out infinite; }

@keyframes carry {
  from { translate: calc(var(--across) * -0.33) calc(var(--down) * -0.33); opacity: 0; }
  15%, 85% { opacity: 1; }
  to { translate: calc(var(--across) * 0.33) calc(var(--down) * 0.33); opacity: 0; }
}
