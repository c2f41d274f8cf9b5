.tally { display: flex; flex-wrap: wrap; gap: 0.5rem 1rem; align-items: center }
.tally progress { flex: 1 1 16rem; width: auto }
.tally p { margin: 0 }
