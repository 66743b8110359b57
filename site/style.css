@import "stet/look";

@palette { color: #f2b661; gray: neutral }

:root {
  --yours: #f2b661;
  --voice: var(--yours);
  --font-heading: "Iowan Old Style", "Palatino Linotype", Palatino, Georgia, serif;
}

/* It's always dusk here, whatever the device prefers, so index.html sets this class. */
:root.dark {
  color-scheme: dark;
  --background: #13101b;
  --card: #1d1827;
  --popover: #1d1827;
  --secondary: #2a2336;
  --border: #352c42;
  --muted-foreground: #aaa1b5;
}

/* Each stairway has its own color, wherever it's drawn or named. */
.voice-evened { --voice: #7fd6c8; }
.voice-shuffled { --voice: #f29bc1; }

h2 { font-family: var(--font-heading); }

main {
  display: grid;
  grid-template:
    "masthead masthead" auto
    "hall     lists" auto
    "hall     panel" 1fr
    "guide    guide" auto
    / minmax(0, 1fr) 20rem;
  gap: 0.75rem 1.5rem;
  max-width: 86rem;
  margin-inline: auto;
  padding: 0.9rem 1.5rem 3rem;
}

.masthead { grid-area: masthead; display: flex; flex-wrap: wrap; align-items: baseline; gap: 0.2rem 1.25rem; }
.masthead h1 { margin: 0; color: #f7ead6; font-size: 1.9rem; font-weight: 500; }
.masthead p { margin: 0; color: var(--muted-foreground); }

.hall { grid-area: hall; display: grid; grid-template-columns: minmax(0, 1fr); gap: 0.65rem; align-content: start; }
.scene { position: relative; overflow: hidden; border: 1px solid var(--border); border-radius: 14px; }
.hall .alert { margin: 0; }
.tools { --gap: 0.5rem; }

.invitation { position: absolute; inset: 16% 1.5rem auto; text-align: center; }
.invitation h2 { margin: 0 0 0.5rem; font-size: 1.7rem; font-weight: 500; }
.invitation p { max-width: 28rem; margin: 0 auto; color: #d5cde0; }
.invitation button { margin-top: 0.75rem; }

@media (max-width: 60rem) {
  main { grid-template: "masthead" "lists" "hall" "panel" "guide" / minmax(0, 1fr); padding-inline: 0.75rem; }
  .tools > button { flex: 1 1 40%; }
}
