.overview { display: grid; gap: 2.5rem }

@media (min-width: 56rem) {
  .overview { grid-template-columns: 5fr 3fr; align-items: center }
}
