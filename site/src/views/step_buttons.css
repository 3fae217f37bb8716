.steps { display: flex; gap: 0.35rem; justify-content: center; margin-top: 0.4rem }

/* While the map is at its smallest, height is scarce, so the buttons go beside it if they fit.
   A query can't read a variable, so these limits are worked out by hand from --smallest-map, 17rem:

   - 45.5rem is 17 + 28.5. Above that height, orchard_map.css lets the map grow.
   - 61rem is (17 + 12.5) / 48%, rounded down. That's the same for a panel under the orchard.
   - 21rem is 17 + 2 × (0.2 + 2.4 − 0.6). Each side has a gap and a button, which may reach 0.6rem
     into the panel's padding. */
@media (max-height: 45.5rem), (max-width: 52rem) and (max-height: 61rem) and (orientation: portrait) {
  @container (min-width: 21rem) {
    .steps {
      --step-gap: 0.2rem;
      --step-width: 2.4rem;
      --step-height: 2.75rem;
      --from-the-middle: calc(var(--smallest-map) / 2 + var(--step-gap));
      --lowest-top: calc(var(--smallest-map) - var(--step-height));
      margin: 0;
    }

    /* North, east and south are at the top, middle and foot of the map's right side. West is on its left. */
    .steps button { position: absolute; left: calc(50% + var(--from-the-middle)); width: var(--step-width); min-width: 0; height: var(--step-height) }
    .steps .north { top: 0 }
    .steps :is(.west, .east) { top: calc(var(--lowest-top) / 2) }
    .steps .south { top: var(--lowest-top) }
    .steps .west { left: calc(50% - var(--from-the-middle) - var(--step-width)) }
  }
}
