/* play.css packs these closer in a small window, and leaves room there for their height. */
.finished {
  display: grid;
  gap: 0.75rem;
  padding: 1.25rem;
  border: 1px solid var(--border);
  border-radius: 1rem;
  background: var(--card);
}

h2 { font-size: 1.6rem; outline: none }
p { color: var(--pale) }
button, .button { flex: 1; min-height: 2.75rem }

/* The line is then shown at once, so there's no tracing to repeat. */
@media (prefers-reduced-motion: reduce) {
  .trace { display: none }
}
