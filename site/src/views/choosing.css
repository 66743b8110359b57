.choosing, .stretch { display: flex; flex-wrap: wrap; align-items: center; gap: 0.5rem 0.75rem; }
.stretch { margin-inline-start: auto; }

label { display: flex; align-items: center; gap: 0.5rem; color: var(--muted-foreground); font-weight: 400; white-space: nowrap; }
select, input { width: auto; color: var(--foreground); }

/* A day that's left half typed hasn't changed the stretch. */
input:invalid:not(:focus) { border-color: #f08a5d; }

.offer { border: 1px solid var(--yours); color: var(--yours); }

@media (max-width: 40rem) {
  .stretch { display: grid; grid-template-columns: repeat(2, minmax(0, 1fr)); width: 100%; }
  .stretch label { display: grid; grid-template-columns: minmax(0, 1fr); gap: 0.2rem; }
  .stretch button { grid-column: 1 / -1; }
}
