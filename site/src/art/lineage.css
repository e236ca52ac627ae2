.lineage { flex: none; max-width: 100%; height: auto }
.arrow { fill: none; stroke: var(--ember); stroke-width: 1.5; stroke-linecap: round }
text { fill: var(--ink); font-size: 12.5px; font-weight: 600; text-anchor: middle }
.absent text { fill: var(--faint); font-style: italic; font-weight: 400 }

@media (forced-colors: active) {
  .arrow { stroke: CanvasText }
  text, .absent text { fill: CanvasText }
}
