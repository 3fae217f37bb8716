/* The key may be wider than the map, so that it stays on one line on a phone. */
figure { margin: 0 }

/* In a tall window the map grows, and leaves 28.5rem for the rest of the panel. This and the 12.5rem
   below each go into a limit in step_buttons.css. */
figure > div {
  --spare-height: calc(100dvh - 28.5rem);
  width: min(100%, max(var(--smallest-map), var(--spare-height)));
  margin: 0 auto;
}

canvas { display: block; width: 100%; aspect-ratio: 1; border-radius: 0.7rem; cursor: pointer; touch-action: manipulation }

/* Under the orchard, a tall panel has 48% of the height, and leaves 12.5rem for what's above the map. */
@media (max-width: 52rem) and (orientation: portrait) {
  figure > div { --spare-height: calc(48dvh - 12.5rem) }
}
