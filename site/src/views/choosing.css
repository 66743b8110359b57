.choosing { display: flex; flex-wrap: wrap; align-items: center; gap: 0.5rem 0.75rem; }

label { display: flex; align-items: center; gap: 0.5rem; color: var(--muted-foreground); font-weight: 400; white-space: nowrap; }
select { width: auto; color: var(--foreground); }

.offer { border: 1px solid var(--yours); color: var(--yours); }
