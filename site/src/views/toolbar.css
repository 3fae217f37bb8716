.toolbar { position: absolute; top: 0.75rem; inset-inline: 0.75rem; display: flex; justify-content: space-between; pointer-events: none }
.toolbar > div { display: flex; padding: 0.15rem; border-radius: 2rem; pointer-events: auto }
button { min-width: 2.4rem; padding-inline: 0.5rem; border-radius: 2rem; font-variant-numeric: tabular-nums }
#bearing { width: 2rem; color: var(--muted-foreground); text-align: end }
#zoom { width: 3.6rem }
#position { display: flex; gap: 0.35rem; align-items: center; margin: 0 auto 0 0.4rem; padding-inline: 0.7rem; border-radius: 2rem; white-space: nowrap }

@container (max-width: 36rem) {
  .toolbar { top: 0.4rem; inset-inline: 0.4rem; font-size: 0.75rem }
  .toolbar > div { padding: 0 }
  button { min-width: 2rem; padding-inline: 0.35rem; font-size: 0.75rem }
  .wordy { display: none }
  #position { line-height: 1.1; white-space: normal }
  #bearing { width: 1.6rem }
  #zoom { width: 2.8rem }
}
