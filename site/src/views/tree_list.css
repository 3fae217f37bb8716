ul { display: grid; grid-template-columns: 1fr 1fr; gap: 0.1rem; margin: 0; padding: 0; list-style: none }
li { margin: 0 }
li button { display: flex; gap: 0.45rem; align-items: center; justify-content: start; width: 100%; padding: 0.15rem; line-height: 1.2; opacity: 1 }
li button:hover { background: #f5ebdd }
small { display: block; color: var(--muted-foreground) }

b {
  display: grid;
  flex: none;
  place-items: center;
  width: 1.6rem;
  height: 1.6rem;
  border: 1.5px dashed #c2356f;
  border-radius: 50%;
  color: #c2356f;
}

.seen b { border-style: solid; background: #c2356f; color: white }
.seen small { color: var(--primary-text) }
