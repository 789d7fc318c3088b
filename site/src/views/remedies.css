.remedies { display: flex; flex-wrap: wrap; gap: 0.5rem; }
button { flex: 1 1 auto; min-height: 2.6rem; }
