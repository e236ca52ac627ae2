@import "stet/look";

@palette { color: #b5482a; gray: warm }

/* Each screen says whether it's light or dark, since that's the time of day in the story. */
:root {
  --font-sans: "Iowan Old Style", "Palatino Linotype", Palatino, Georgia, "Liberation Serif", serif;
  --font-heading: var(--font-sans);
  --font-size: 17px;
  --radius: 8px;

  --paper: light-dark(#f8f2e6, #12162a);
  --panel: light-dark(#fffcf5, #1c2140);
  --rule: light-dark(#ddd0b8, #363d66);
  --ink: light-dark(#2c2520, #f1eadb);
  --faint: light-dark(#6d6153, #aeb0c9);
  --good: light-dark(#16695f, #7fd8c4);
  --bad: light-dark(#ab3a1b, #ff9d7d);
  --ember: light-dark(#8a5a08, #f6c566);
}

.screen {
  min-height: 100dvh;
  background: var(--paper);
  color: var(--ink);
  font-size: 1.0625rem;
  line-height: 1.45;
}

.screen :is(h1, h2, h3, h4, p, ul, ol, dl, dd, figure) { margin: 0 }
.screen :is(ul, ol) { padding: 0; list-style: none }
.screen :is(h1, h2, h3, h4) { font-weight: 600; letter-spacing: 0 }
.screen :is(h1, h2)[tabindex] { outline: none; box-shadow: none }

.screen .eyebrow {
  color: var(--faint);
  font-size: 0.8rem;
  font-weight: 600;
  letter-spacing: 0.12em;
  text-transform: uppercase;
}

.faint { color: var(--faint) }
.good { color: var(--good) }
.bad { color: var(--bad) }
.disputed { color: var(--ember) }
.unknown { color: var(--faint) }

@media (prefers-reduced-motion: reduce) {
  .screen * { animation: none !important; transition: none !important }
}

/* High contrast replaces neither a picture's colors nor a pressed button's, and leaves opacity as it is.
   So whatever sets one of those needs a rule like these. */
@media (forced-colors: active) {
  .screen button:disabled { opacity: 1 }
  .screen [aria-pressed="true"] { border-color: Highlight !important; background: Highlight !important }
  .screen [aria-pressed="true"], .screen [aria-pressed="true"] * { color: HighlightText !important }
}
