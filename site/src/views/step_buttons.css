.steps { display: flex; gap: 0.35rem; justify-content: center; margin-top: 0.4rem }

/* In these windows the map is 17rem wide and height is scarce, so the steps go beside it if they fit. */
@media (max-height: 45.5rem), (max-width: 52rem) and (max-height: 61rem) and (orientation: portrait) {
  @container (min-width: 21rem) {
    .steps { margin: 0 }
    .steps button { position: absolute; left: calc(50% + 8.7rem); width: 2.4rem; min-width: 0; height: 2.75rem }
    .steps .north { top: 0 }
    .steps :is(.west, .east) { top: 7.125rem }
    .steps .south { top: 14.25rem }
    .steps .west { left: calc(50% - 11.1rem) }
  }
}
