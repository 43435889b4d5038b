.join-code {
  margin-inline-end: .5rem;
  padding: .5rem .9rem;
  border: 1px dashed var(--primary);
  border-radius: var(--radius);
  background: var(--tint);
  font-size: 1.35rem;
  letter-spacing: .08em;
  user-select: all;
}

.card p { display: grid; flex: 1 1 16rem; max-width: none }
