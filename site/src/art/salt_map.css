.map { overflow: hidden; border: 1px solid #cdbd9e; border-radius: 10px; background: #fbf5e6 }

/* The padding keeps the zoom buttons off the names. */
svg { display: block; width: 100%; max-height: 45rem; padding-bottom: 2.25rem; overflow: visible }

/* Zoomable takes every swipe while it has this class, so its buttons stay in sight. They could not stick
   to the screen from inside a box whose overflow is hidden. */
.zoomed { display: grid; grid-template-columns: minmax(0, 1fr); overflow: clip }
.zoomed > :global(*) { grid-area: 1 / 1 }
.zoomed > :global(.zoomable-buttons) { position: sticky; inset: auto auto 8px; place-self: end; margin: 8px }

.shore { fill: #d3d2a4; stroke: #ece4c6; stroke-width: 14; paint-order: stroke }
.here { fill: #f5cd68 }

text {
  fill: #2c2520;
  font-size: 12.5px;
  font-style: italic;
  text-anchor: middle;
  stroke: #fbf5e6;
  stroke-width: 4;
  stroke-linejoin: round;
  paint-order: stroke;
}

.legend { fill: #b3a383; font-size: 14px; letter-spacing: 0.7em }

@media (forced-colors: active) { .legend { fill: #2c2520 } }
