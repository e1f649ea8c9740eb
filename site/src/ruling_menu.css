.ruling { display: flex; flex-wrap: wrap; align-items: center; justify-content: space-between; gap: .35rem .75rem }
.decided { display: grid; flex: 1 1 7.5rem; justify-items: start; overflow-wrap: anywhere }
