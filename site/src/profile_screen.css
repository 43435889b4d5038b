.choices { display: grid; grid-template-columns: repeat(auto-fit, minmax(10rem, 1fr)); gap: .5rem }
.choices label { padding: .6rem .75rem; border: 1px solid var(--border); border-radius: var(--radius); cursor: pointer }
.choices label:has(:checked) { border-color: var(--primary); background: var(--tint) }
.choices :global(.field-error) { grid-column: 1 / -1; order: 1 }
