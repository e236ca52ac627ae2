.witness {
  display: grid;
  grid-template-columns: minmax(0, 1fr) auto;
  column-gap: 0.35rem;
  min-width: 0;
  margin: 0;
  padding: 0.15rem 0.6rem;
  border-left: 3px solid var(--good);
  border-radius: 4px 8px 8px 4px;
  background: #262c52;
}

.says-bad { border-color: var(--bad) }
.voice { display: grid; grid-template-columns: auto 1fr auto; align-items: center; gap: 0 0.65rem; padding: 0.25rem 0 }
.said { line-height: 1.3 }
.who { font-size: 0.92rem }
.answer { color: var(--faint); font-size: 0.95rem; font-style: italic; animation: appear 0.5s }

button { border: 1px solid #5b6396; background: none; color: var(--ink) }
button:hover:enabled { background: #39417a }
.doubt { align-self: center; width: 4.6rem; border-color: transparent; color: var(--faint); box-shadow: none }
.doubt[aria-pressed="true"] { border-color: var(--ink); color: var(--ink) }
.doubted { border-color: var(--rule); background: #1f2446 }
.doubted .quote { color: var(--faint); text-decoration: line-through }

.source {
  grid-column: 1 / -1;
  display: flex;
  flex-wrap: wrap;
  align-items: center;
  gap: 0.2rem 1rem;
  padding: 0.35rem 0 0.25rem;
  border-top: 1px solid var(--rule);
  font-size: 0.92rem;
  line-height: 1.3;
  animation: appear 0.5s;
}

.findings { flex: 1 1 12rem; display: flex; flex-wrap: wrap; gap: 0 0.4rem }
.echo { width: 100%; font-size: 1.05rem; font-weight: 600 }
.caution { color: var(--ember) }

@keyframes appear { from { opacity: 0 } }

@container (width < 30rem) {
  .witness { position: relative; display: block }
  .voice { grid-template-columns: auto 1fr; align-items: start }
  .trace { grid-column: 2; justify-self: start; margin-top: 0.2rem }
  .doubt { position: absolute; right: 0.4rem; bottom: 0.4rem }
  .findings { flex-basis: 100%; min-height: 2.4rem; align-content: center; padding-right: 4.6rem }
}

/* There's no room for both buttons beside the portrait. */
@container (width < 19rem) {
  .trace { grid-column: 1 / -1 }
}
