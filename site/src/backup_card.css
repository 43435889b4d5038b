.backup { --gap: .5rem }
.answers { display: flex; flex-wrap: wrap; gap: .4rem 1rem }
