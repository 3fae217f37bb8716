#remark { position: absolute; inset: 4.25rem 0.75rem auto; pointer-events: none }
p { width: fit-content; max-width: 34rem; margin: 0 auto; padding: 0.6rem 1rem; border-radius: 1.1rem; line-height: 1.3; text-align: center }

@container (max-width: 36rem) {
  #remark { inset: 2.8rem 0.4rem auto }
  p { padding: 0.35rem 0.7rem; font-size: 0.75rem }
}
