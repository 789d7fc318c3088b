.figures { display: flex; flex: 1; justify-content: end; }
.figures > div { min-width: 8rem; padding-inline: 1rem; border-inline-start: 1px solid var(--border); }
[data-tip] dt { text-decoration: underline dotted; text-underline-offset: 3px; cursor: help; }
dt { color: var(--muted-foreground); font-size: 0.8rem; white-space: nowrap; }
dd { font-size: 1.35rem; font-weight: 700; font-variant-numeric: tabular-nums; white-space: nowrap; }

@media (width < 1040px) {
  .figures { flex-basis: 100%; order: 1; justify-content: space-between; }
  .figures > div { min-width: 0; padding: 0; border: 0; }
  dd { font-size: 1.1rem; }
}
