header {
  display: flex;
  flex-wrap: wrap;
  align-items: center;
  justify-content: space-between;
  gap: 0.25rem 1rem;
  padding: 0.5rem 1.5rem;
  border-bottom: 1px solid var(--rule);
}

.name { font-style: italic }
.actions { display: flex }
dl { display: flex; gap: 1.75rem; font-size: 0.95rem }
.gauge { display: flex; align-items: center; gap: 0.4rem; --pip: var(--ember) }
.gauge:nth-child(2) { --pip: light-dark(#2a72a3, #86c5f0) }
.gauge:nth-child(3) { --pip: light-dark(#86552f, #d9a877) }
.overdue { color: var(--bad); --pip: var(--bad) }
dt { margin: 0; color: var(--faint); font: inherit }
dd { font-weight: 600; white-space: nowrap }
.pips, .pips span { display: flex; color: var(--rule) }
.pips .lit { color: var(--pip) }
.lit :global(svg) { fill: currentColor }

@media (width < 78rem) { .pips { display: none } }

@media (width < 64rem) {
  header { padding-inline: 0.75rem; column-gap: 0 }
  .name { font-size: 0.82rem }
  .name small { font-size: inherit }
  .actions { margin-inline: -0.3rem }
  .actions button { padding-inline: 0.3rem; font-size: 0.82rem }
  dl { order: 1; width: 100%; justify-content: space-between; gap: 0.5rem; font-size: 0.88rem }
}
