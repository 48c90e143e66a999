.name-form { display: flex; flex-flow: row wrap; align-items: center; gap: 0.4rem; margin: 0; }
input { flex: 1 1 6rem; width: auto; min-width: 0; }
small { width: 100%; }
