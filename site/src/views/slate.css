.slate {
  position: relative;
  container-type: inline-size;
  border: 10px solid var(--wood);
  border-radius: 12px 12px 0 0;
  background:
    radial-gradient(40% 22% at 28% 62%, #ffffff0d, transparent),
    radial-gradient(30% 34% at 78% 34%, #ffffff0a, transparent),
    url(/dust.svg),
    var(--slate);
  box-shadow: inset 0 0 3rem #0009;
}

.scroller { overflow-x: auto; }

.drawing {
  display: block;
  width: 100%;
  max-width: none;
  min-width: 36rem;
  user-select: none;
}

.caption {
  display: block;
  align-content: center;
  min-height: 2.9rem;
  margin: 0;
  padding: 0.2rem 0.8rem;
  background: #0004;
  font-size: 0.95rem;
  line-height: 1.25;
  text-align: center;
}

.caption i { color: var(--dust); }

.chord-name { display: block; width: 9rem; margin: 0.55rem auto 0; color: var(--gold); pointer-events: none; }

/* Where the whole drawing fits, nothing can slide under its corner, so the name goes there. */
@container (width >= 36rem) {
  .chord-name {
    position: absolute;
    top: 0;
    right: 0;
    width: calc(100% * var(--name-width) / var(--drawing-width));
    margin: 0;
  }
}

.wind { color: var(--dust); }
.wind path { fill: none; stroke: currentColor; stroke-width: 2; stroke-linecap: round; }
.wind .leftward { transform-origin: 600px 0; scale: -1 1; }

.earshot {
  fill: #ffffff09;
  stroke: #ffffff45;
  stroke-width: 1.5;
  stroke-dasharray: 9 7;
  transition: transform var(--glide);
}

.tie,
.whisper-line {
  stroke-linecap: round;
  transition: d var(--glide);
  animation: chalk-in 0.9s;
}

.tie { fill: var(--rose); stroke: var(--rose); stroke-width: 1; opacity: 0.6; }
.tie.taut { stroke-width: 2.5; opacity: 1; }
.whisper-line { stroke: var(--chalk); stroke-width: 5; stroke-dasharray: 0.1 11; }

.slide-hint { display: none; margin: 0; color: var(--gold); font-size: 0.8rem; text-align: center; }

@media (width < 38rem) {
  .slate { border-width: 5px; }
  .slide-hint { display: block; }
  .caption { min-height: 3.8rem; font-size: 0.88rem; }
}

/* A high-contrast theme would recolour the slate, and leave the chalk pale. So the slate stays dark,
   and only its text follows the theme. */
@media (forced-colors: active) {
  .slate { forced-color-adjust: none; border-color: CanvasText; background: black; }
  .caption, .slide-hint { forced-color-adjust: auto; background: Canvas; }
  .earshot { stroke: var(--chalk); stroke-width: 2.5; }
}

@keyframes chalk-in {
  0%, 40% { opacity: 0; }
}
