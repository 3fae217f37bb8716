figcaption { display: flex; flex-wrap: wrap; gap: 0 0.6rem; justify-content: center; margin-top: 0.3rem; font-size: 0.75rem }

.key::before {
  display: inline-block;
  width: 0.65rem;
  height: 0.65rem;
  margin-inline-end: 0.3rem;
  border: 1px solid var(--bark);
  border-radius: 50%;
  content: "";
}

.you::before { background: #ffd75e }
.seen::before { background: var(--paper) }
.unseen::before { background: #2c5540 }
.ring::before { border: 0.15rem solid #c2356f; background: var(--paper) }
.cursor { width: 10.5rem }
.cursor::before { border-radius: 0 }
