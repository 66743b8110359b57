.cards { display: grid; grid-template-columns: repeat(3, minmax(0, 1fr)); gap: 0.75rem; }

.stairway {
  display: grid;
  grid-template-columns: minmax(0, 1fr);
  gap: 0.35rem;
  padding: 0.6rem 0.8rem;
  border: 1px solid var(--border);
  border-radius: 12px;
  background: var(--card);
  text-align: start;
  transition: border-color 0.15s, background-color 0.15s;
}
.stairway:hover, .stairway[aria-pressed="true"] { border-color: var(--voice); }
.stairway[aria-pressed="true"] { background: color-mix(in srgb, var(--voice) 10%, var(--card)); }

.title { display: flex; flex-wrap: wrap; justify-content: space-between; gap: 0 0.5rem; }
.title span { color: var(--voice); }
small { color: var(--muted-foreground); }

.stairway svg { width: 100%; height: 2rem; }
.waveform { stroke: var(--voice); }

@media (max-width: 40rem) {
  .cards { gap: 0.4rem; }
  .stairway { align-content: start; padding: 0.5rem; font-size: 0.8rem; }
  .title { flex-direction: column; }
}
