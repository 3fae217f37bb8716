/* The heading is as tall as the buttons that it may hold, and shrinks to keep them on its line. */
hgroup { container-type: inline-size }
.row { --gap: 0.35rem; min-height: 1.75rem }
.row > :global(h2) { font-size: min(1.25rem, 7cqi) }

/* Only the unseen longest words take up room. Any that a font makes longer still are scrolled. */
.words { position: relative; overflow-y: auto; color: var(--muted-foreground); font-size: min(1em, 0.9375rem); line-height: 1.25 }
.words::before { display: block; visibility: hidden; content: attr(data-longest) }
.words > :global(p) { position: absolute; inset: 0 0 auto; margin: 0 }

@media (pointer: coarse) {
  .row { min-height: 2.25rem }
}
