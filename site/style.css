@import "stet/look";

@palette { color: #c2356f; gray: warm }

:root {
  --paper: #fffaf0;
  --bark: #4b3435;
  --font-heading: "Iowan Old Style", "Palatino Linotype", Palatino, Georgia, serif;
}

body { margin: 0 }
.stage { position: relative; height: 100dvh }

/* Anything that floats over the orchard. */
.glass { background: rgb(255 250 240 / 0.93); box-shadow: 0 2px 14px rgb(20 50 50 / 0.25) }
