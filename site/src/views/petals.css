.petals { position: absolute; inset: 0; overflow: clip; pointer-events: none }
i { position: absolute; top: -24px; aspect-ratio: 1; border-radius: 80% 10%; background: #fb8ab4 }
i:nth-child(3n) { background: #ffdce8 }

@media (prefers-reduced-motion: no-preference) {
  i { animation: fall linear both }
}

@keyframes fall {
  to { translate: 20cqw 110cqh; rotate: 1 0.6 0.8 700deg }
}
