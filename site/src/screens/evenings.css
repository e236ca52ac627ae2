.evenings { display: grid; grid-template-columns: minmax(0, 1fr); gap: 0.5rem }
h2 { font-size: 1.4rem; font-style: italic; text-align: center }
.evenings :global([role="tablist"]) { justify-content: safe center }
.topics { display: grid; grid-template-columns: repeat(auto-fit, minmax(min(20rem, 100%), 26rem)); justify-content: center; gap: 1rem }

.matter { margin: 0; padding: 0.8rem 1rem 0.4rem; border: 1px solid var(--rule); border-radius: 12px; background: var(--panel) }
h3 { padding-bottom: 0.5rem; font-size: 1.05rem }
.on-trust { margin-top: -0.3rem; padding-bottom: 0.5rem; font-size: 0.98rem; font-style: italic }
li { display: grid; gap: 0.35rem; margin: 0; padding: 0.5rem 0; border-top: 1px solid var(--rule); font-size: 0.98rem }

.verdict {
  padding: 0.1rem 0.45rem;
  border-radius: 4px;
  background: var(--ember);
  color: white;
  font-size: 0.72rem;
  font-weight: 600;
  letter-spacing: 0.08em;
  text-transform: uppercase;
}

.right { background: var(--good) }
.lie { background: var(--bad) }
