.answer {
  display: grid;
  grid-template-columns: auto minmax(0, 1fr) auto;
  align-items: center;
  gap: 0.5rem 1.1rem;
  padding: 0.8rem 1rem;
  background: var(--card);
}

.clap {
  min-height: 3.25rem;
  padding-inline: 1.7rem;
  border-radius: 2rem;
  font-size: 1.2rem;
  font-weight: 600;
  box-shadow: 0 0 1.5rem #f2b66140;
}

h2 { margin: 0; font-size: 1.45rem; font-weight: 500; color: var(--voice); }
.verdict p { margin: 0; color: var(--muted-foreground); }

@media (max-width: 40rem) {
  .verdict { grid-column: 1 / -1; grid-row: 2; min-height: 4.5rem; }
  .answer { grid-template-columns: 1fr auto; }
}
