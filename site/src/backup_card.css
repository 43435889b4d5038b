.backup { --gap: .5rem }
.backup label { display: flex; align-items: center; gap: .5rem }
.answers { display: flex; flex-wrap: wrap; gap: .4rem 1rem }
.answers :global(.field-error) { flex-basis: 100%; order: 1 }
