/* The key may be wider than the map, so that it stays on one line on a phone. */
figure { margin: 0 }
figure > div { width: min(100%, max(17rem, 100dvh - 28.5rem)); margin: 0 auto }
canvas { display: block; width: 100%; aspect-ratio: 1; border-radius: 0.7rem; cursor: pointer; touch-action: manipulation }
figcaption { display: flex; flex-wrap: wrap; gap: 0 0.6rem; justify-content: center; margin-top: 0.3rem; font-size: 0.75rem }

.map { position: relative; container-type: inline-size }
.steps { display: flex; gap: 0.35rem; justify-content: center; margin-top: 0.4rem }

.key::before {
  display: inline-block;
  width: 0.65rem;
  height: 0.65rem;
  margin-inline-end: 0.3rem;
  border: 1px solid var(--bark);
  border-radius: 50%;
  content: "";
}

.you::before { background: #ffd75e }
.seen::before { background: var(--paper) }
.unseen::before { background: #2c5540 }
.ring::before { border: 0.15rem solid #c2356f; background: var(--paper) }
.cursor { width: 10.5rem }
.cursor::before { border-radius: 0 }

@media (max-width: 52rem) and (orientation: portrait) {
  figure > div { width: min(100%, max(17rem, 48dvh - 12.5rem)) }
}

/* In these windows the map is 17rem wide and height is scarce, so the steps go beside it if they fit. */
@media (max-height: 45.5rem), (max-width: 52rem) and (max-height: 61rem) and (orientation: portrait) {
  @container (min-width: 21rem) {
    .steps { margin: 0 }
    .steps button { position: absolute; left: calc(50% + 8.7rem); width: 2.4rem; min-width: 0; height: 2.75rem }
    .steps .north { top: 0 }
    .steps :is(.west, .east) { top: 7.125rem }
    .steps .south { top: 14.25rem }
    .steps .west { left: calc(50% - 11.1rem) }
  }
}
