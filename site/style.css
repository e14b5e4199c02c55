@import "stet/look";

@palette { color: #4fd1e8 }

:root {
  --background: light-dark(#ffffff, #0d1730);
  --card: light-dark(#ffffff, #142142);
  --popover: light-dark(#ffffff, #142142);
  --secondary: light-dark(#e8eef8, #1b2a50);
  --muted: light-dark(#e8eef8, #1a2a50);
  --accent: light-dark(#e8eef8, #1d2d55);
  --input: light-dark(#6b7896, #8094c4);
  --border: light-dark(#d5deee, #2b3e70);
  --muted-foreground: light-dark(#4a5878, #a5b5d8);
  --radius: 10px;
  --font-heading: Rockwell, "Roboto Slab", Georgia, "DejaVu Serif", serif;
}

h2, h3 { font-family: var(--font-heading) }
aside :is(h2, h3, p) { margin-block: 0 }

main {
  display: grid;
  grid-template:
    "stage header" auto
    "stage aside" minmax(0, 1fr) / minmax(0, 1fr) 24rem;
  height: 100dvh;
}

main > header {
  display: flex;
  grid-area: header;
  align-items: center;
  gap: 0.15rem;
  padding: 1rem 1rem 0.75rem 1.5rem;
}

h1 {
  margin: 0 auto 0 0;
  color: #a8e9f7;
  font-size: 1.05rem;
}

aside {
  display: flex;
  grid-area: aside;
  flex-direction: column;
  gap: 1rem;
  padding: 0.5rem 1.5rem 1.25rem;
  overflow-y: auto;
}

aside > * { flex: none }

.heading {
  display: grid;
  gap: 0.75rem;
}

.heading hgroup p {
  color: var(--muted-foreground);
  font-size: 0.72rem;
  letter-spacing: 0.1em;
  text-transform: uppercase;
}

/* A homemade dam's name is shown as it was typed, and may be one long word. */
.heading h2 {
  font-size: 1.75rem;
  white-space: pre-wrap;
  overflow-wrap: anywhere;
}

.segmented [aria-pressed="true"] { box-shadow: inset 0 0 0 2px #4fd1e8 }

.dialog-title {
  display: flex;
  align-items: center;
  justify-content: space-between;
}

/* On a phone the picture takes what the main controls leave, and the rest is scrolled to. */
@media (max-width: 760px) {
  main {
    grid-template:
      "header" auto
      "stage" max(20rem, 100svh - 17.25rem)
      "aside" auto / minmax(0, 1fr);
    height: auto;
  }

  main.workshop { grid-template-rows: auto max(20rem, 100svh - 25.5rem) auto }
}

@media (max-width: 760px), (max-height: 520px) {
  aside {
    gap: 0.6rem;
    padding: 0.6rem 1rem 1.25rem;
  }

  main > header { padding: 0.25rem 0.5rem 0.25rem 1rem }

  .heading {
    grid-template-columns: 1fr auto;
    align-items: center;
  }

  .heading h2 { font-size: 1.1rem }
}
