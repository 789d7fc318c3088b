.desk { display: grid; grid-template-columns: minmax(0, 1fr); align-content: start; gap: 0.6rem; }
.desk :global([role="tab"]) { padding-inline: 0.25rem; }

.books {
  padding: 0.85rem 1.1rem;
  border: 1px solid var(--border);
  border-radius: 14px;
  background: var(--card);
}

/* The voucher book's eight columns only fit if they're closer than usual. */
@media (width >= 760px) {
  .books :global(td), .books :global(th) { padding-inline: 0.5rem; font-size: 0.82rem; }
}
