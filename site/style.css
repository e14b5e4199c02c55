@import "stet/look";

@palette { color: #4fd1e8; gray: cool }

:root {
  --background: light-dark(#ffffff, #0d1730);
  --radius: 10px;
  --font-heading: Rockwell, "Roboto Slab", Georgia, "DejaVu Serif", serif;
}

main {
  display: grid;
  grid-template-columns: minmax(0, 1fr) 23rem;
  height: 100dvh;
}
