/* play.css packs these closer in a small window, and leaves room there for their height. */
.status-card {
  display: grid;
  gap: 0.6rem;
  padding: 0.9rem 1.1rem;
  border: 1px solid var(--border);
  border-radius: 1rem;
  background: var(--card);
  transition: border-color 0.2s;
}

.trouble { border-color: var(--alarm); transition-delay: 0.3s }
.hinting { border-color: var(--turmeric); transition-delay: 0s }

dl { display: flex; gap: 1.75rem; margin: 0 }
dl div { display: flex; align-items: baseline; gap: 0.5rem }
dt { color: var(--muted-foreground); font-size: 0.875rem }
dd { margin: 0; font-size: 1.3rem; font-weight: 600; font-variant-numeric: tabular-nums }

.message { display: grid; align-content: start; gap: 0.5rem; min-height: 3em; line-height: 1.45 }
