.tuning {
  display: grid;
  grid-template-columns: minmax(0, 1fr) auto;
  align-items: center;
  gap: 0.6rem 2.5rem;
  padding: 0.7rem 1rem;
  border: 1px solid var(--border);
  border-radius: 12px;
}

.dial { display: grid; grid-template-columns: auto 1fr auto; align-items: center; gap: 0.3rem 0.7rem; }
.dial label, .length label, .length span { color: var(--muted-foreground); font-weight: 400; }
.dial input { grid-column: 1 / -1; width: 100%; }
.pitch { white-space: nowrap; font-variant-numeric: tabular-nums; }

.length { display: flex; flex-wrap: wrap; align-items: center; gap: 0.3rem 0.5rem; grid-area: 2 / 1 / auto / -1; }
.length input { width: 4.5rem; }
.length p { margin: 0; font-size: 0.82rem; }

/* The columns have a fixed width, so that the slider doesn't change size as it's dragged. */
.figures { display: grid; grid-template-columns: 10rem 11rem; gap: 1rem; margin: 0; font-size: 0.82rem; }
.figures div { display: flex; flex-wrap: wrap; align-content: start; column-gap: 0.4rem; }
dt, dd { margin: 0; color: var(--muted-foreground); font-weight: 400; }
dd strong { color: var(--foreground); }
dd + dd { width: 100%; }

@media (max-width: 75rem) {
  .tuning { grid-template-columns: minmax(0, 1fr); }
  .figures { grid-template-columns: 1fr 1fr; }
}

@media (max-width: 40rem) {
  .dial { grid-template-columns: 1fr auto; }
  .dial label { grid-column: 1 / -1; }
}
