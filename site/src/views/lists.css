.lists { grid-area: lists; display: grid; grid-template-columns: 1fr 1fr; gap: 0.4rem; }

button { border: 1px solid var(--border); background: var(--card); }
button:hover { border-color: var(--muted-foreground); }
button[aria-pressed="true"] { border-color: var(--yours); background: #f2b6611f; color: var(--yours); }
.own { grid-column: 1 / -1; min-height: 2.6rem; font-weight: 600; }

/* On a small screen they're one row above the picture, which scrolls sideways. */
@media (max-width: 60rem) {
  .lists { display: flex; overflow-x: auto; margin: -3px; padding: 3px; scrollbar-width: thin; }
  button, .own { flex: none; min-height: 2.4rem; }
}
