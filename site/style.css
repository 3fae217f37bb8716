@import "stet/look";

@palette { color: #c2356f; gray: warm }

:root {
  --paper: #fffaf0;
  --secondary: light-dark(#f2e8d8, #2a2020);
  --bark: #4b3435;
  --font-heading: "Iowan Old Style", "Palatino Linotype", Palatino, Georgia, serif;

  /* The map is never smaller than this, unless its panel is narrower. Most lengths that follow from
     it are worked out from it. But a query can't read a variable, so if you change it, change the
     three limits in src/views/step_buttons.css too. */
  --smallest-map: 17rem;
}

body { margin: 0 }
main { display: grid; grid-template: 100dvh / minmax(0, 1fr) clamp(20rem, 32vw, 30rem) }
.stage { position: relative; container-type: size }
aside { padding: 1rem 1.25rem; overflow-y: auto; background: var(--paper); --gap: 0.75rem }
aside > * { flex: none }
/* A scroll bar that came and went would move the map. */
aside:has(#map) { overflow-y: scroll }
aside header { display: flex; align-items: center; justify-content: space-between }
:is(section, h2)[tabindex="-1"] { outline: none }
h1 { margin: 0; color: var(--bark); font-size: clamp(1.15rem, 1.85vw, 1.6rem) }
h2 { color: var(--bark); font-size: 1.25rem }
[role="tablist"] { gap: 0.25rem }
[role="tab"] { padding-inline: 0.5rem }
button[aria-pressed="true"] { background: var(--bark); color: white }

.centered { justify-content: center }
.note { min-height: 3em; margin: 0; color: var(--muted-foreground) }

/* Anything that floats over the orchard. */
.glass { background: rgb(255 250 240 / 0.93); box-shadow: 0 2px 14px rgb(20 50 50 / 0.25) }

.toasts { --toasts-inset: 4rem auto auto 0.75rem }

/* On a phone, the orchard stays at the top while the panel scrolls under it. */
@media (max-width: 52rem) and (orientation: portrait) {
  /* The orchard gets 52% of the height. It gives some of that up, down to 19.5rem, so that the panel
     can show the whole map with the title, tabs and words above it, and the key under it. */
  main {
    --around-the-map: 13.5rem;
    --panel-needs: calc(var(--smallest-map) + var(--around-the-map));
    --stage-height: clamp(min(52dvh, 19.5rem), 100dvh - var(--panel-needs), 52dvh);
    grid-template: var(--stage-height) calc(100dvh - var(--stage-height)) / minmax(0, 1fr);
  }

  aside { padding: 0 max(0.75rem, (100vw - 30rem) / 2) 1rem; --gap: 0.25rem }
  aside section { --gap: 0.5rem }
  aside section:has(#map) { --gap: 0.25rem }
  aside header { margin-bottom: -0.5rem }
  h1 { font-size: 1.25rem }

  /* Any lower, a toast would hide the pink trees as she's turned past them. */
  .toasts { --toasts-inset: 0.1rem auto auto 0.75rem }

  /* The caption goes under the scene, where it can't cover a sign. */
  .stage { display: grid; grid-template: minmax(0, 1fr) auto / minmax(0, 1fr) }
  .stage .scene { position: relative }
  .stage .caption { position: static; width: 100%; max-width: none; border-bottom: 1px solid var(--border); border-radius: 0; background: var(--paper); box-shadow: none }
}

/* If there's no room for both either way, as in a magnified browser, the whole page scrolls. */
@media (max-width: 39rem) and (min-aspect-ratio: 4/5) {
  main { grid-template: clamp(12rem, 80dvh, 19rem) auto / minmax(0, 1fr) }
}
