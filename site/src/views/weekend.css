.weekend { display: grid; grid-template-columns: 1fr 1fr; gap: 0.4rem 0.75rem; }
header { display: flex; flex-wrap: wrap; grid-column: 1 / -1; align-items: center; gap: 0.25rem; min-height: 2rem; }
h2 { margin-inline-end: auto; }

/* A busy weekend's news has to fit one line, or the buttons below would jump about. */
@media (width < 760px) {
  p { flex-basis: 100%; font-size: 0.72rem; }
}
