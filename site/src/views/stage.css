svg { display: block; width: 100%; user-select: none; }

.stage { --star: 4.5px; --glow: 3px; cursor: pointer; }
.stage:focus-visible { border-radius: 13px 13px 0 0; outline: 2px solid var(--voice); outline-offset: -3px; }

/* The stones slide into place before the first echo. A crowd of them would stutter. */
.stage { --slide: 0.3s; }
.stage.crowded { --star: 2px; --glow: 0; --slide: 0s; }

.dates { fill: #cdbfc4; font-size: 14px; }

/* The caption takes the legend's place. */
.caption {
  position: absolute;
  inset: 0 0 auto;
  display: flex;
  flex-wrap: wrap;
  gap: 0 0.7rem;
  margin: 0;
  padding: 0.55rem 1rem;
  pointer-events: none;
}
.caption span { color: #c4c1e0; }
.stage.captioned :global(.legend) { visibility: hidden; }

@media (max-width: 40rem) {
  .dates { font-size: 19px; }
}
