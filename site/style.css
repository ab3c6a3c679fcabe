@import "stet/look";

@palette { color: #f2c14e; gray: warm }

:root {
  --font-sans: "Iowan Old Style", "Palatino Linotype", Palatino, Georgia, "Liberation Serif", serif;
  --font-heading: var(--font-sans);
  --font-size: 17px;
  --radius: 8px;

  --night: #191420;
  --slate: #21302f;
  --wood: #7a5233;
  --dark-wood: #472e1c;
  --chalk: #f3efe2;
  --dust: #bcc4ba;
  --gold: #f7d070;
  --rose: #ff8f8f;

  --paper: #f7eedb;
  --ink: #2d2220;
  --faded-ink: #63524a;
  --rule: #ddcdb0;
  --berry: #9c2a3a;
  --bright-paper: #fffdf6;
  --paper-edge: #b7a483;

  /* The gold, thinned so that the slate or the paper shows through. */
  --faint-gold: color-mix(in srgb, var(--gold) 14.9%, transparent);
  --soft-gold: color-mix(in srgb, var(--gold) 33.3%, transparent);
  --half-gold: color-mix(in srgb, var(--gold) 50.2%, transparent);

  --glide: 0.7s cubic-bezier(0.3, 0.9, 0.4, 1);
}

body {
  min-height: 100dvh;
  background: radial-gradient(90rem 40rem at 35% 0, #41293a, transparent) no-repeat var(--night);
  color: var(--chalk);
}

.voice-soprano { color: #f5b5e6; }
.voice-alto { color: #a9e5a4; }
.voice-tenor { color: #ffc590; }
.voice-bass { color: #9bd1ff; }

@media (prefers-reduced-motion: reduce) {
  * { animation: none !important; transition: none !important; }
}
