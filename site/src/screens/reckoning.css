.reckoning { display: grid; gap: 0.6rem; padding: 1rem 1.25rem; border: 1px solid var(--rule); border-radius: 12px; background: var(--panel) }
.finding + .finding { padding-top: 0.6rem; border-top: 1px solid var(--rule) }
h3 { display: flex; align-items: center; gap: 0.45rem; font-size: 1.15rem }
li { margin: 0 0 0 1.6rem; font-size: 1rem }
