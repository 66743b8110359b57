.panel { grid-area: panel; display: grid; grid-template-columns: minmax(0, 1fr); gap: 0.75rem; align-content: start; }

.about { margin: 0; color: var(--muted-foreground); font-size: 0.82rem; }

.panel :global(.drop-zone) { padding: 0; border: 0; }
.stack { --gap: 0.4rem; }
.row { --gap: 0.25rem; }

.field { --code-min-height: var(--height); --code-max-height: var(--height); --height: 29rem; }

/* This leaves room on the first screen for what's said about one's own dates. */
.field.own { --height: 15rem; }

.problems { padding: 0.6rem 0.8rem; border-left: 3px solid #f08a5d; background: #f08a5d14; font-size: 0.85rem; }
.problems ul { display: grid; gap: 0.3rem; margin: 0.3rem 0 0; padding: 0; list-style: none; }
.problems q { color: var(--muted-foreground); overflow-wrap: anywhere; }

@media (max-width: 60rem) {
  .field { --height: 15rem; }
}
