.camp { display: grid; gap: 0.75rem 1.5rem; max-width: 86rem; margin: 0 auto; padding: 0.9rem 1.5rem 2rem }
h1 { font-size: 2rem; line-height: 1.1 }
