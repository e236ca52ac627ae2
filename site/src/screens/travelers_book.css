.book { width: min(46rem, 100vw - 1.5rem); max-width: none; background: var(--panel); color: var(--ink); --border: var(--rule) }

/* The table shades a row that is pointed at, a little past its ends, in a color that is not the book’s. */
.book :global(:is(tr, td)) { box-shadow: none }
.book h2 { font-size: clamp(1.1rem, 5vw, 1.45rem) }
.title { display: flex; align-items: center; justify-content: space-between; gap: 0.5rem; margin-bottom: 0.3rem }
.book .most-heard { margin-block: 0.6rem; padding: 0.4rem 0.7rem; border-radius: 8px; background: #f6c5661f; color: var(--ink) }
.most-heard b { color: var(--ember) }

.profile { display: grid; grid-template-columns: auto minmax(0, 1fr); align-items: center; gap: 0.65rem; padding-block: 0.25rem; font-size: 1rem; font-weight: 400; line-height: 1.3; white-space: normal }
.motive { font-size: 0.92rem; font-style: italic }
.wary { width: fit-content; padding-block: 0.3rem; color: var(--ember); font-size: 0.95rem }
.book :global(.figure) { color: var(--ink); font-size: 1rem; font-weight: 600 }
.book :global(.nought) { color: var(--faint); font-weight: 400 }

/* On a narrow screen each row is a card, which would stack four figures. This keeps them side by side. */
@media (width <= 48rem) {
  .book :global(tbody td:not(:first-child)) { display: grid; flex: auto; width: auto; padding-inline: 0 }
  .book :global(tbody td::before) { position: static; width: auto; margin: 0 }
}
