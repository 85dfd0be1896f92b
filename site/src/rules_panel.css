.rules {
  display: grid;
  gap: 0.75rem;
  margin-top: auto;
  padding-top: 1rem;
  border-top: 1px solid var(--border);
  color: var(--muted-foreground);
  font-size: 0.85rem;
  line-height: 1.4;
}

.rule { display: grid; grid-template-columns: 8.5rem 1fr; align-items: start; gap: 0.75rem }
b { color: var(--flour); font-weight: 600 }
details p { margin-block: 0.5rem }
