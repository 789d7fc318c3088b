.desk { display: grid; grid-template-columns: minmax(0, 1fr); align-content: start; gap: 0.6rem; }
.desk :global([role="tab"]) { padding-inline: 0.25rem; }

.books {
  padding: 0.85rem 1.1rem;
  border: 1px solid var(--border);
  border-radius: 14px;
  background: var(--card);
}

/* The books' columns only fit if they're closer than usual, and the longest text wraps. */
@media (width >= 760px) {
  .books :global(td), .books :global(th) { padding-inline: 0.5rem; font-size: 0.82rem; }
  .books :global(td.wrap) { min-width: 7.25rem; }
  .accounts :global(th button) { height: auto; padding-block: 0.25rem; text-align: end; white-space: normal; }
}
