.who { display: flex; align-items: center; gap: .75rem; overflow-wrap: anywhere }
.who small { display: block }
.who h3, .who small { margin: 0 }
.habits { display: flex; flex-wrap: wrap; gap: .35rem }
