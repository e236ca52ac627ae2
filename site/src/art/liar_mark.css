.liar-mark {
  display: inline-flex;
  align-items: center;
  gap: 0.25rem;
  padding: 0 0.35rem;
  border: 1px solid;
  border-radius: 4px;
  color: var(--bad);
  font-size: 0.8rem;
  font-weight: 600;
  vertical-align: middle;
  white-space: nowrap;
}

circle { fill: #ab3a1b; stroke: #fffcf5; stroke-width: 1.5 }
path { fill: #fffcf5; fill-rule: evenodd }
