.round { display: grid; grid-template-columns: 1fr auto; align-items: center; gap: .25rem 1rem; color: inherit; text-decoration: none }
.round:hover { border-color: var(--primary); background: var(--tint) }
.round p { grid-column: 1 / -1 }
