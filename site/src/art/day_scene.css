.day { display: block; width: 100%; height: clamp(230px, min(var(--scene-height, 44vh), 60vw), 520px); min-height: 23vw }

.passing { animation: pass 1.1s linear infinite }

.gusts {
  fill: none;
  stroke: white;
  stroke-width: 2;
  stroke-linecap: round;
  stroke-dasharray: 90 380 40 290;
  opacity: 0.7;
  animation: blow 3s linear infinite;
}

@keyframes pass { to { transform: matrix(1, 0, -1, 1, 0, 0) } }
@keyframes blow { to { stroke-dashoffset: -800 } }
