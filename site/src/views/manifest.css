.manifest { display: grid; grid-template-columns: 1fr 1fr; gap: 0.75rem; }
header { display: flex; align-items: center; gap: 0.5rem; }
header :global(.emblem) { width: 2.6rem; padding: 0.2rem; border-radius: 8px; background: var(--sky); }
.verdict { margin-inline-start: auto; color: var(--muted-foreground); }

.load { display: flex; height: 0.7rem; margin-block: 0.4rem; overflow: hidden; border-radius: 4px; background: var(--track); }
.load i { border-inline-end: 2px solid var(--card); background: var(--flown); }
ol { margin: 0; padding: 0; }
li { display: flex; align-items: baseline; justify-content: space-between; margin: 0; }

.reviews { grid-column: 1 / -1; }
.stars { display: inline-block; width: 5rem; color: #b87407; }

@media (width < 760px) {
  .manifest { grid-template-columns: 1fr; }
}

@media (forced-colors: active) {
  .load { border: 1px solid CanvasText; forced-color-adjust: none; }
  .load i { border-color: Canvas; }
}
