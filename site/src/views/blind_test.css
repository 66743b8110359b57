.blind-test { width: min(34rem, 100vw - 1.5rem); }
h2 { font-size: 1.6rem; font-weight: 500; }

.doors { display: grid; grid-template-columns: repeat(3, minmax(0, 1fr)); gap: 0.8rem; margin-block: 1rem; }
.choice { display: grid; gap: 0.5rem; }

.door {
  display: grid;
  grid-template-rows: 1fr 1fr;
  place-items: center;
  overflow: hidden;
  aspect-ratio: 0.85;
  padding: 0;
  border: 4px solid #6d5350;
  border-radius: 50% 50% 4px 4px / 42% 42% 4px 4px;
  background: linear-gradient(#0e1230, #26234f 55%, #6b3f63);
  transition: border-color 0.2s, box-shadow 0.2s;
}
.door strong { align-self: end; font: 2.2rem var(--font-heading); }
.door:hover { border-color: #a5826f; }
.door.ringing { box-shadow: 0 0 1.6rem #f2b66180; }
.real .door { border-color: var(--yours); }

.profile { align-self: end; width: 100%; fill: #957364; }
.real .profile { fill: var(--yours); }

.outcome { min-height: 3em; }
