.caption {
  position: absolute;
  inset: auto 0.75rem 0.75rem;
  display: flex;
  align-items: center;
  max-width: 50rem;
  min-height: 4.5rem;
  margin-inline: auto;
  padding: 0.4rem;
  border-radius: 1.1rem;
}

.words { display: flex; flex: 1; gap: 0.9rem; align-items: center; justify-content: center }
p { margin: 0; line-height: 1.3 }
p:only-child { text-align: center }
small { display: block; color: var(--muted-foreground) }
#avenue { color: var(--primary-text); font: 600 2.1rem/1 var(--font-heading); font-variant-numeric: lining-nums }
.actions { display: flex; gap: 0.4rem; margin-inline: 0.5rem }
