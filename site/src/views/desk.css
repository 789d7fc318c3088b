.desk { display: grid; grid-template-columns: minmax(0, 1fr); align-content: start; gap: 0.6rem; }
