.guide {
  grid-area: guide;
  display: grid;
  grid-template-columns: repeat(auto-fit, minmax(17rem, 1fr));
  gap: 1.5rem 3rem;
  margin-top: 1.5rem;
  padding-top: 1.75rem;
  border-top: 1px solid var(--border);
}

h2 { margin: 0 0 0.6rem; font-size: 1.3rem; font-weight: 500; }
p { margin: 0 0 0.7rem; color: var(--muted-foreground); line-height: 1.6; }
strong { color: var(--voice); }
