path { fill: none; stroke: currentColor; stroke-width: 1.6; stroke-linecap: round; stroke-linejoin: round }
rect, circle { fill: var(--panel); stroke: currentColor; stroke-width: 1.3 }

.crust.unknown { stroke: #b5a584; stroke-width: 1; stroke-dasharray: 2 4 }
.crust.good { stroke-width: 2.2 }
.crust.bad { stroke-width: 4.5; stroke-dasharray: 0.1 8 }
.crust.disputed { stroke-width: 2; stroke-dasharray: 7 5 }
.track { stroke: #f5cd68; stroke-width: 13 }
.quickest { stroke: #2a72a3; stroke-width: 19 }
.between-rails { stroke: #dcebf3; stroke-width: 15 }
.error { fill: none; stroke: #8d2bb8; stroke-width: 2.5 }
.trust { stroke: #2c2520 }

.wind.bad rect { fill: currentColor }
.wind.bad path { stroke: var(--panel); stroke-width: 2 }
.well.good circle { fill: #2a72a3; stroke: none }
.well.good path { fill: white; stroke: none }

.key { display: flex; flex-wrap: wrap; justify-content: center; gap: 0 0.7rem; color: var(--faint); font-size: 0.85rem }
li { display: flex; align-items: center; gap: 0.15rem; margin: 0 }

/* The marks keep their colors in high contrast, so in the key they keep their paper too. */
@media (forced-colors: active) { svg { border-radius: 4px; background: var(--paper) } }
