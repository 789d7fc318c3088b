.voucher {
  display: grid;
  gap: 0.5rem;
  padding: 0.9rem 1.1rem;
  border-radius: 14px;
  outline: 1.5px dashed var(--gold);
  outline-offset: -6px;
  background: var(--cream);
}

header, .price, .validity { display: flex; align-items: center; justify-content: space-between; gap: 0.75rem; }
.price b { font: 700 1.9rem / 1 var(--font-heading); }
.price input { flex: 1; min-width: 0; }
.segmented [aria-pressed="true"] { background: var(--foreground); color: var(--background); }
.demand { font-weight: 600; }

@media (forced-colors: active) {
  .segmented [aria-pressed="true"] { background: Highlight; color: HighlightText; }
}
