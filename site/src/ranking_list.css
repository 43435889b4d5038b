.place {
  display: grid;
  flex: none;
  place-items: center;
  min-width: 1.6rem;
  height: 1.6rem;
  border-radius: 1rem;
  background: var(--tint);
  color: var(--primary-text);
  font-weight: 600;
}

.choice { display: grid; flex: 1; justify-items: start; gap: .3rem; padding: .25rem; overflow-wrap: anywhere }
