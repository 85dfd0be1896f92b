.status-card {
  display: grid;
  gap: 0.6rem;
  padding: 0.9rem 1.1rem;
  border: 1px solid var(--border);
  border-radius: 1rem;
  background: var(--card);
  transition: border-color 0.2s;
}

.trouble { border-color: var(--alarm); transition-delay: 0.3s }
.hinting { border-color: var(--turmeric); transition-delay: 0s }

dl { display: flex; gap: 1.75rem; margin: 0 }
dl div { display: flex; align-items: baseline; gap: 0.5rem }
dt { color: var(--muted-foreground); font-size: 0.875rem }
dd { margin: 0; font-size: 1.3rem; font-weight: 600; font-variant-numeric: tabular-nums }

.message { display: grid; align-content: start; gap: 0.5rem; min-height: 3em; line-height: 1.45 }

@media (max-width: 50rem), (max-height: 39rem) {
  .status-card { gap: 0.125rem; padding: 0.3rem 0.625rem; border-radius: var(--radius) }
  dl { order: 1; line-height: 1.25 }
  dd { font-size: 1rem }
  :global(aside) .alert { padding: 0.125rem 0.625rem; font-size: 0.8125rem; line-height: 1.25 }

  /* The sentences run on, so that three take no more lines than the longest hint. */
  .message { display: block; min-height: 2.6em; font-size: 0.875rem; line-height: 1.3 }
  .message p { display: inline }
  .message p::after { content: " " }
}
