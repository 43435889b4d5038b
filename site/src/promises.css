.promises { display: grid; align-content: start; gap: 1.25rem; margin: 0; padding: 0; list-style: none }
.promises li { display: flex; gap: .9rem; margin: 0 }
.promises p { margin: 0 }
.emblem { display: grid; flex: none; place-items: center; width: 2.5rem; height: 2.5rem; border-radius: var(--radius); background: var(--tint); color: var(--primary-text) }
