.promises { outline: none; }
.gauge { height: 0.75rem; overflow: hidden; border-radius: 1rem; background: var(--rain); }
.gauge div { height: 100%; background: var(--flown); transition: width 0.4s, background 0.4s; }
.tight div { background: var(--waiting); }
.over div { background: var(--refunded); }
.broken { font-weight: 600; }

@media (forced-colors: active) {
  .gauge { border: 1px solid CanvasText; forced-color-adjust: none; }
  .tight div { background: #b87407; }
}
