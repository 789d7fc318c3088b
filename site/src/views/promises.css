.promises { outline: none; }
.gauge { height: 0.75rem; overflow: hidden; border-radius: 1rem; background: var(--rain); }
.gauge div { height: 100%; transition: width 0.4s, background 0.4s; }
.green div { background: var(--flown); }
.amber div { background: var(--waiting); }
.red div { background: var(--refunded); }

@media (forced-colors: active) {
  .gauge { border: 1px solid CanvasText; forced-color-adjust: none; }
  .amber div { background: #b87407; }
}
