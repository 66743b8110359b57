.panel { grid-area: panel; display: grid; grid-template-columns: minmax(0, 1fr); gap: 0.75rem; align-content: start; }

.about { margin: 0; color: var(--muted-foreground); font-size: 0.82rem; }

.panel :global(.drop-zone) { --gap: 0.4rem; padding: 0; border: 0; }
.row { --gap: 0.25rem; }

textarea {
  field-sizing: fixed;
  width: 100%;
  height: 31rem;
  max-height: none;
  background: var(--card);
  font: 0.82rem / 1.6 ui-monospace, Menlo, Consolas, monospace;
  white-space: pre;
}

/* This leaves room on the first screen for what's said about one's own dates. */
textarea.own { height: 15rem; }

.problems { padding: 0.6rem 0.8rem; border-left: 3px solid #f08a5d; background: #f08a5d14; font-size: 0.85rem; }
.problems ul { display: grid; gap: 0.3rem; margin: 0.3rem 0 0; padding: 0; list-style: none; }
.problems q { color: var(--muted-foreground); overflow-wrap: anywhere; }

/* A phone zooms in on a field whose text is any smaller. */
@media (max-width: 60rem) {
  textarea { height: 16rem; font-size: 16px; }
}
