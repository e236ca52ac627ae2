/* The table would bring the theme’s own background and lines. This lets it lie on whatever is behind it. */
.traveler-table { --border: var(--rule) }
.traveler-table, .traveler-table :global(:is(div, table, thead, tr, th, td)) { background: none }
