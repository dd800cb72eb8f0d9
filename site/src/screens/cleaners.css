form { display: flex; flex-flow: row wrap; align-items: end; gap: 0.75rem; max-width: none; }
form > * { align-self: end; margin: 0; }
ul:empty { margin: 0; }
ul { max-width: 26rem; }
li { display: flex; align-items: center; justify-content: space-between; gap: 1rem; }
li button { flex: none; }
