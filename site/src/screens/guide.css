.guide { width: min(44rem, 100vw - 1.5rem); max-width: none; background: var(--panel); color: var(--ink) }
.guide h2 { font-size: 1.45rem }
.guide h3 { margin-top: 0.8rem; color: var(--ember); font-size: 1.1rem; font-style: italic }
.guide p + p { margin-top: 0.5rem }
.guide ul { margin: 0.5rem 0 0; padding-left: 1.2rem; color: var(--faint); list-style: disc }
.guide li { margin: 0 }
.guide button { margin-top: 1rem }
