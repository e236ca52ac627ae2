.routes { display: grid; gap: 0.5rem; container-type: inline-size }

.route {
  display: grid;
  grid-template-columns: 8.6rem 1fr auto;
  align-items: center;
  gap: 0.5rem;
  margin: 0;
  padding: 0.45rem 0.6rem 0.45rem 0.8rem;
  border: 1px solid var(--rule);
  border-radius: 10px;
  background: var(--panel);
}

.advised { border-color: var(--ember) }
h3 { font-size: 1.1rem; line-height: 1.2 }
.where p { font-size: 0.85rem }
.pick { color: var(--ember) }
.sail { grid-area: 1 / -2; height: 2.6rem }
.sail:not(.primary) { background: #343b6b; color: var(--ink) }
.sail:not(.primary):hover { background: #444c87 }

.questions { display: grid; grid-auto-flow: column; grid-auto-columns: 1fr; gap: 0.35rem }

.question {
  display: grid;
  justify-items: center;
  gap: 0;
  height: auto;
  padding: 0.25rem 0.2rem;
  border: 1px dashed #5b6396;
  background: none;
  color: var(--ink);
  font-size: 0.92rem;
  line-height: 1.25;
  white-space: normal;
}

.question:hover:enabled { background: #2f3663 }
.asked { border-style: solid; background: #262c52 }
.question[aria-pressed="true"] { border-color: var(--ink); box-shadow: 0 0 0 1px var(--ink) }
.subject { display: flex; align-items: center; gap: 0.3rem; text-transform: capitalize }

@container (width < 32rem) {
  .route { grid-template-columns: 1fr auto }
  .questions { grid-column: 1 / -1 }
}
