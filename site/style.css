@import "stet/look";

@palette { color: #f2b661; gray: warm }

/* It's always dusk here, whatever the device prefers. */
:root {
  color-scheme: dark;
  --background: #13101b;
  --card: #1d1827;
  --popover: #1d1827;
  --border: #352c42;
  --font-heading: "Iowan Old Style", "Palatino Linotype", Palatino, Georgia, serif;
}

main {
  display: grid;
  grid-template-columns: minmax(0, 1fr) 20rem;
  gap: 1rem 1.5rem;
  max-width: 86rem;
  margin-inline: auto;
  padding: 1.1rem 1.5rem 3rem;
}

.masthead {
  grid-column: 1 / -1;
  display: flex;
  flex-wrap: wrap;
  align-items: baseline;
  gap: 0.2rem 1.25rem;
}
.masthead h1 { margin: 0; font-size: 1.9rem; font-weight: 500; color: #f7ead6; }
.masthead p { margin: 0; color: var(--muted-foreground); }

.hall { display: grid; gap: 0.75rem; align-content: start; }
.scene { overflow: hidden; border: 1px solid var(--border); border-radius: 14px; background: #211826; }

@media (max-width: 60rem) {
  main { grid-template-columns: minmax(0, 1fr); padding-inline: 0.75rem; }
}
