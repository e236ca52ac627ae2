.witness {
  display: grid;
  grid-template-columns: minmax(0, 1fr) auto;
  column-gap: 0.35rem;
  min-width: 0;
  margin: 0;
  padding: 0.15rem 0.6rem;
  border-left: 3px solid var(--good);
  border-radius: 4px 8px 8px 4px;
  background: #262c52;
}

.says-bad { border-color: var(--bad) }
.voice { display: grid; grid-template-columns: auto 1fr auto; align-items: center; gap: 0 0.65rem; padding: 0.25rem 0 }
.said { line-height: 1.3 }
.who { font-size: 0.92rem }
.answer { color: var(--faint); font-size: 0.95rem; font-style: italic; animation: appear 0.5s }

button { border: 1px solid #5b6396; background: none; color: var(--ink); font-size: 0.92rem }
button:hover:enabled { background: #39417a }
.believe-or-doubt { display: flex; align-self: center; gap: 0.15rem }
.believe, .doubt { width: 4.3rem; padding-inline: 0; border-color: transparent; color: var(--faint); box-shadow: none }
.believe[aria-pressed="true"] { border-color: var(--ember); color: var(--ember) }
.believed { box-shadow: 0 0 0 1px var(--ember) }
.doubt[aria-pressed="true"] { border-color: var(--ink); color: var(--ink) }
.doubted, .wary-of { border-color: var(--rule); background: #1f2446 }
:is(.doubted, .wary-of) .quote { color: var(--faint); text-decoration: line-through }

.source {
  grid-column: 1 / -1;
  display: flex;
  flex-wrap: wrap;
  align-items: center;
  gap: 0.2rem 1rem;
  padding: 0.35rem 0 0.25rem;
  border-top: 1px solid var(--rule);
  font-size: 0.92rem;
  line-height: 1.3;
  animation: appear 0.5s;
}

.findings { flex: 1 1 12rem; display: flex; flex-wrap: wrap; gap: 0 0.4rem }
.echo { width: 100%; font-size: 1.05rem; font-weight: 600 }
.caution { color: var(--ember) }
.left-out { grid-column: 1 / -1; width: 100%; padding-bottom: 0.25rem; font-size: 0.92rem; line-height: 1.3 }

@keyframes appear { from { opacity: 0 } }

/* The last voice's "Says who?" shares a line with the other buttons, if there's room. */
@container (width < 35rem) {
  .witness, .voice { display: flex; flex-wrap: wrap; align-items: start; gap: 0.2rem 0.6rem }
  .witness { padding-block: 0.4rem }
  .voices, .voice:last-child { display: contents }
  .voice, .source, .findings { flex-basis: 100%; min-width: 0 }
  .said { flex: 1 0 calc(100% - 45px - 0.6rem) }
  .believe-or-doubt { margin-inline: auto -0.3rem }
}

@container (width < 20rem) {
  button { padding-inline: 0.3rem; font-size: 0.85rem }
  .believe, .doubt { width: 3.7rem }
}
