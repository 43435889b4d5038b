.marked { display: flex; flex-wrap: wrap; align-items: center; gap: .15rem .5rem; min-width: 0 }
.marked > * { max-width: 100% }
