.finished {
  display: grid;
  gap: 0.75rem;
  padding: 1.25rem;
  border: 1px solid var(--border);
  border-radius: 1rem;
  background: var(--card);
}

h2 { font-size: 1.6rem; outline: none }
p { color: var(--pale) }
button, .button { flex: 1; min-height: 2.75rem }

@media (max-width: 50rem), (max-height: 39rem) {
  .finished { gap: 0.375rem; padding: 0.5rem 0.625rem; border-radius: var(--radius) }
  h2 { font-size: 1.25rem; line-height: 1.15 }
  p { font-size: 0.875rem; line-height: 1.3 }
}

/* The line is then shown at once, so there's no tracing to repeat. */
@media (prefers-reduced-motion: reduce) {
  .trace { display: none }
}
