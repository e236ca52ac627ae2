.ledger { display: grid; grid-template-columns: minmax(0, 1fr); gap: 0.5rem; width: min(54rem, 100%); margin: 0 auto }
h2 { font-size: 1.4rem; font-style: italic }
h2, .total { text-align: center }
.traveler { display: flex; align-items: center; gap: 0.6rem; white-space: nowrap }
.traveler :global(svg) { width: 1.9rem; height: 1.9rem }
.ledger :global(.nought) { opacity: 0.35 }

@media (width < 44rem) {
  .trade, .traveler :global(svg) { display: none }
  .ledger :global(:is(th, td, th button)) { padding-inline: 0.1rem; font-size: 0.8rem }
  .ledger :global(th button) { margin-inline: 0 }
  .ledger :global(th:not([aria-sort="ascending"], [aria-sort="descending"]) svg) { display: none }
}

@media (forced-colors: active) { .ledger :global(.nought) { opacity: 1 } }
