.tally { font-weight: 600; }
.tally-bar { display: flex; height: 0.75rem; margin-block: 0.25rem 0.75rem; overflow: hidden; border-radius: 1rem; }
.flown { background: var(--flown); }
.waiting { background: var(--waiting); }
.refunded { background: var(--refunded); }

@media (forced-colors: active) {
  .tally-bar { forced-color-adjust: none; }
}
