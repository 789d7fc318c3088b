.calendar { --mornings-height: 12px; display: grid; gap: 0.4rem; container-type: inline-size; }
.year { --rows: 1; display: grid; grid-template-columns: 1.2rem repeat(calc(12 / var(--rows)), minmax(0, 1fr)); gap: 2px; }
h3 { grid-row: span var(--rows); rotate: 180deg; font-size: 0.9rem; text-align: center; writing-mode: vertical-rl; }

.month {
  position: relative;
  display: grid;
  /* A week has its mornings, the tallest bar that calendar.stet draws, and sky that no bar hides. */
  grid-template: 1fr calc(var(--mornings-height) + var(--tallest-bar) + 14px) / repeat(4, minmax(0, 1fr));
  overflow: hidden;
  border: 1px solid var(--border);
  border-radius: 6px;
  background: var(--card);
}

.month.shut { background: none; opacity: 0.6; }

/* A count that doesn't fit beside its month's name goes under it. */
header { display: flex; flex-wrap: wrap; grid-column: 1 / -1; align-content: start; padding: 1px 4px 0; font-size: 0.72rem; }
header b { margin-inline-start: auto; color: #8f5400; }

.arrivals { position: absolute; grid-row: 2; inset: 0 2px auto; display: flex; pointer-events: none; }
.arrivals :global(.emblem) { width: 2rem; min-width: 0; filter: drop-shadow(0 0 0.6px #000); }

.week { display: flex; flex-direction: column; align-items: stretch; justify-content: end; gap: 0; min-width: 0; border-radius: 0; }
.week.wet { background: #cbdcee; }
.wet > i { background-image: repeating-linear-gradient(110deg in srgb, transparent 0 4px, color-mix(in srgb, var(--rain) 40%, transparent) 4px 5.5px); }
button.week { cursor: pointer; }
button.week:hover, .week.chosen { outline: 1.5px solid var(--foreground); outline-offset: -1.5px; border-radius: 3px; }
.mornings { display: flex; align-items: center; justify-content: center; gap: 1px; height: var(--mornings-height); background: var(--card); }

.waiting { background: var(--waiting); }
.expected { background: #f8e7c8; }
.refunded { min-height: 2px; background: var(--refunded); }
.dot { width: 6px; height: 6px; border-radius: 50%; }
.flew { background: var(--flown); }
.rain { border-radius: 0 50% 50%; rotate: 45deg; background: var(--rain); }
.grounded { border: 1px solid #8c857b; }

.legend { display: flex; flex-wrap: wrap; gap: 0.2rem 1rem; margin: 0; padding-inline-start: 1.4rem; font-size: 0.78rem; }
.legend li { display: flex; align-items: center; gap: 0.35rem; margin: 0; }
.legend i { flex: none; width: 10px; height: 10px; }

@media (width < 760px) { .year { --rows: 2; } }

/* These follow the size of the text, so that a month is always wide enough for its count. */
@container (width < 38rem) { .year { --rows: 2; } }
@container (width < 17.5rem) { .year { --rows: 4; } }

@media (forced-colors: active) {
  .calendar { --bright-rain: #3b82e0; }
  .week, .legend i { forced-color-adjust: none; }
  .week { border: 0; }
  .week.wet { background: Canvas repeating-linear-gradient(110deg, transparent 0 3px, var(--bright-rain) 3px 5px); }
  button.week:hover, .week.chosen { outline: 2px solid Highlight; outline-offset: -2px; }
  .mornings { background: Canvas; }
  .expected { border-top: 1px solid CanvasText; background: conic-gradient(CanvasText 25%, Canvas 0) 0 100% / 4px 4px; }
  .flew { background: color-mix(in srgb, var(--flown) 70%, CanvasText); }
  .rain { background: var(--bright-rain); }
  .grounded { border-color: CanvasText; }
}
