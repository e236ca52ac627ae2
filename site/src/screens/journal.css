.journal { display: grid; grid-template-columns: minmax(0, 1fr); gap: 2rem; max-width: 86rem; margin: 0 auto; padding: 2rem clamp(0.75rem, 2vw, 1.5rem) 3rem }

.ending { display: grid; gap: 0.4rem; max-width: 46rem; margin: 0 auto; text-align: center }
h1 { font-size: clamp(2rem, 5vw, 3rem); line-height: 1.1 }
.epilogue { font-size: 1.15rem }

.maps { display: grid; grid-template-columns: repeat(auto-fit, minmax(min(28rem, 100%), 1fr)); gap: 0.75rem 1.5rem }
figure { display: grid; align-content: start; gap: 0.45rem; text-align: center }
h2 { font-size: 1.4rem; font-style: italic }
figcaption { color: var(--ink); font-size: 1rem }
.both { grid-column: 1 / -1 }

.again { display: flex; flex-wrap: wrap; justify-content: center; gap: 0.75rem }
.again button { height: 2.75rem; padding-inline: 1.5rem; font-size: 1.1rem }
