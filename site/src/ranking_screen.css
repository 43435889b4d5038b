.desk { display: grid; grid-template-columns: minmax(0, 1fr); align-items: start; gap: 1.5rem }

@media (min-width: 56rem) {
  .desk { grid-template-columns: 21rem minmax(0, 1fr) }
  aside { position: sticky; top: 4.5rem; max-height: calc(100dvh - 5.5rem); overflow-y: auto }
}

.filters { outline: none; scroll-margin-top: 5rem }
.filters input { flex: 1 1 14rem; width: auto }
.filters select { width: auto }

.classmates { display: grid; grid-template-columns: repeat(auto-fill, minmax(min(18rem, 100%), 1fr)); gap: 1rem }
article { display: flex; flex-direction: column; gap: .75rem }
article > :global(:not(.verdict)) { margin: 0 }
.ranked { border-color: var(--primary) }
.verdict { min-height: 2rem; margin-top: auto }
.verdict strong { color: var(--primary-text) }
