/* play.css packs these closer in a small window, and leaves room there for their height. */
.tools { display: grid; grid-template-columns: 1.3fr repeat(4, 1fr); gap: 0.5rem }
.tools .wide { grid-column: span 2 }
.tools button { flex-direction: column; gap: 0.2rem; min-width: 0; height: auto; padding: 0.55rem 0; font-size: 0.875rem }

/* The row is there with or without a trial, so that nothing moves when one starts or ends. */
.tools.trial { grid-template-columns: repeat(3, minmax(3.3rem, 1fr)) 2fr; margin-top: -0.25rem }
.trial button { white-space: normal }
.trial small { grid-column: 2 / -1; align-self: center; padding-inline: 0.25rem }
.trial [aria-disabled="true"] { background: none; color: var(--turmeric); opacity: 1 }
