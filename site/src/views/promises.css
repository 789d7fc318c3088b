.promises { outline: none; }
.gauge { height: 0.75rem; overflow: hidden; border-radius: 1rem; background: var(--track); }
.gauge div { height: 100%; transition: width 0.4s, background 0.4s; }
.green div { background: var(--green); }
.amber div { background: var(--amber); }
.red div { background: var(--red); }

@media (forced-colors: active) {
  .gauge { border: 1px solid CanvasText; forced-color-adjust: none; }
}
