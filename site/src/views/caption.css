.caption {
  position: absolute;
  inset: auto 0.75rem 0.75rem;
  display: flex;
  align-items: center;
  max-width: 50rem;
  min-height: 4.5rem;
  margin-inline: auto;
  padding: 0.4rem;
  border-radius: 1.1rem;
}

.words { display: flex; flex: 1; gap: 0.9rem; align-items: center; justify-content: center }
p { margin: 0; line-height: 1.3 }
p:only-child { text-align: center }
small { display: block; color: var(--muted-foreground) }
#avenue { color: var(--primary-text); font: 600 2.1rem/1 var(--font-heading); font-variant-numeric: lining-nums }
.actions { display: flex; gap: 0.4rem; margin-inline: 0.5rem }

/* In a small scene the buttons keep their words only for screen readers. */
@container (max-width: 46rem) or (max-height: 28rem) {
  .caption { inset: auto 0.4rem 0.4rem; min-height: 3.6rem; padding: 0.35rem 0; font-size: 0.78rem }
  .caption > :global(button) { min-width: 1.6rem; padding-inline: 0 }
  .words { gap: 0.5rem }
  small { font-size: 0.7rem }
  #avenue { font-size: 1.3rem }
  .actions { gap: 0.25rem; margin-inline: 0.25rem 0 }
  .actions span { position: absolute; width: 1px; overflow: hidden; clip-path: inset(50%) }
}
