.night { display: block; width: 100% }
.night * { transition: opacity 1s, translate 1s, scale 1s }
.parked { filter: brightness(0.55) }

text { font-size: 14px; font-weight: 600; text-anchor: middle }
.name { fill: #f1eadb; font-size: 12px; font-weight: 400 }
.bubble { animation: speak 0.35s ease-out }
.bubble text { fill: #12162a }

/* On a phone the words grow as the picture shrinks, so that they're never under 11 px. A bubble
   grows from its tail, and the mask moves on top of it, out of the next one's way. */
@media (width <= 40rem) {
  .name { font-size: 16px; transform: translateY(3px) }
  .night .bubble { scale: 1.2; transform-origin: 0 -22px; transition: none }
  .mask { transform: translate(15px, -57px) }
}

/* This cuts off the parked wagon, and leaves the whole width to the company. */
@media (width <= 30rem) {
  .night { aspect-ratio: 496 / 196 }
  .name { font-size: 20px }
  .night .bubble { scale: 1.35 }
}

/* In high contrast, a dark edge sets a name off from the firelight. */
@media (forced-colors: active) {
  .name { stroke: #12162a; stroke-width: 0.5em; stroke-linejoin: round; paint-order: stroke }
}

.flame { animation: flicker 0.7s ease-in-out infinite alternate }
.inner { animation-duration: 0.45s }

@keyframes flicker { from { transform: skewX(4deg) } to { transform: skewX(-5deg) scaleY(0.9) } }
@keyframes speak { from { opacity: 0; transform: translateY(6px) } }
