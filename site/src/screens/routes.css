.routes { display: grid; gap: 0.5rem; container-type: inline-size }

.route {
  display: grid;
  grid-template-columns: 8.6rem 1fr auto;
  align-items: center;
  gap: 0.5rem;
  margin: 0;
  padding: 0.45rem 0.6rem 0.45rem 0.8rem;
  border: 1px solid var(--rule);
  border-radius: 10px;
  background: var(--panel);
}

.advised { border-color: var(--ember) }
h3 { font-size: 1.1rem; line-height: 1.2 }
.where p { font-size: 0.85rem }
.pick { color: var(--ember) }
.sail { grid-area: 1 / -2; height: 2.6rem }
