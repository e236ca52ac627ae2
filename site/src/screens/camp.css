.camp { display: grid; grid-template-columns: minmax(0, 1fr); gap: 0.6rem 1.5rem; max-width: 86rem; margin: 0 auto; padding: 0.8rem 0.75rem 1.5rem }

.arrival { display: flex; flex-wrap: wrap; align-items: baseline; gap: 0 0.9rem }
h1 { font-size: 1.9rem; line-height: 1.15 }
.about { width: 100%; font-size: 1rem; font-style: italic }

.plans { display: grid; align-content: start; gap: 0.6rem }
.fire { align-self: start; overflow: hidden; border: 1px solid var(--rule); border-radius: 12px; background: var(--panel) }

.hours { display: flex; flex-wrap: wrap; align-items: center; gap: 0.3rem 0.8rem; padding: 0.4rem 0.9rem }
.left { min-width: 10.75rem; color: var(--ember); font-size: 1rem }
.wick { display: flex; flex: 1; gap: 2px; min-width: 6rem }
.wick span { flex: 1; height: 0.5rem; border-radius: 2px; background: var(--rule); transition: background 0.6s }
.wick span:nth-child(4n) { margin-right: 4px }
.wick .unburnt { background: var(--ember) }

.fire .first-hint { margin: 0.2rem 0.9rem 0; padding: 0.4rem 0.7rem; border-radius: 8px; background: #f6c5661f; font-size: 0.95rem }

.counsel { display: grid; grid-template-columns: auto 1fr; align-items: center; gap: 0.7rem; min-height: 3.2rem; padding-inline: 0.4rem; line-height: 1.35 }
.counsel b { color: var(--ember) }
.counsel strong { font-style: normal; font-weight: 700 }
.counsel :global(svg) { width: 2rem; height: 2rem; color: var(--ember); stroke-width: 1.3 }

@media (width > 60rem) {
  .camp { grid-template: auto 1fr / minmax(0, 1fr) minmax(0, 1fr); padding-inline: 1.5rem }
  .fire { grid-area: 1 / 2 / 3 }
}
