.talk { padding: 0.7rem 0.9rem 0.9rem; outline: none; container-type: inline-size }
h2 { font-size: 1.3rem; font-style: italic; line-height: 1.2 }
.talk > ul { display: grid; gap: 0.4rem; margin-top: 0.55rem }

.witness {
  min-width: 0;
  margin: 0;
  padding: 0.15rem 0.6rem;
  border-left: 3px solid var(--good);
  border-radius: 4px 8px 8px 4px;
  background: #262c52;
}

.says-bad { border-color: var(--bad) }
.voice { display: grid; grid-template-columns: auto 1fr auto; align-items: center; gap: 0 0.65rem; padding: 0.25rem 0 }
.said { line-height: 1.3 }
.who { font-size: 0.92rem }
