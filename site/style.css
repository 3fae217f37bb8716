@import "stet/look";

@palette { color: #c2356f; gray: warm }

:root {
  --paper: #fffaf0;
  --bark: #4b3435;
  --font-heading: "Iowan Old Style", "Palatino Linotype", Palatino, Georgia, serif;
}

body { margin: 0; background: var(--paper) }
main { display: grid; grid-template: 100dvh / minmax(0, 1fr) clamp(20rem, 32vw, 30rem) }
.stage { position: relative; container-type: size }
aside { padding: 1rem 1.25rem; overflow-y: auto; --gap: 0.75rem }
aside > * { flex: none }
aside section { outline: none }
h1 { margin: 0; color: var(--bark); font-size: 1.5rem }
h2 { color: var(--bark); font-size: 1.25rem }

.centered { justify-content: center }
.note { min-height: 3em; margin: 0; color: var(--muted-foreground) }

/* Anything that floats over the orchard. */
.glass { background: rgb(255 250 240 / 0.93); box-shadow: 0 2px 14px rgb(20 50 50 / 0.25) }

.toasts { --toasts-inset: 4rem auto auto 0.75rem }
