/* The key may be wider than the map, so that it stays on one line on a phone. */
figure { margin: 0 }
figure > div { width: min(100%, max(17rem, 100dvh - 28.5rem)); margin: 0 auto }
canvas { display: block; width: 100%; aspect-ratio: 1; border-radius: 0.7rem; cursor: pointer; touch-action: manipulation }

@media (max-width: 52rem) and (orientation: portrait) {
  figure > div { width: min(100%, max(17rem, 48dvh - 12.5rem)) }
}
