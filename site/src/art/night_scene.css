.night { display: block; width: 100% }
.night * { transition: opacity 1s, translate 1s, scale 1s }
.parked { filter: brightness(0.55) }

text { font-size: 14px; font-weight: 600; text-anchor: middle }
.name { fill: #f1eadb; font-size: 12px; font-weight: 400 }
.bubble { animation: speak 0.35s ease-out }
.bubble text { fill: #12162a }

.flame { animation: flicker 0.7s ease-in-out infinite alternate }
.inner { animation-duration: 0.45s }

@keyframes flicker { from { transform: skewX(4deg) } to { transform: skewX(-5deg) scaleY(0.9) } }
@keyframes speak { from { opacity: 0; transform: translateY(6px) } }
