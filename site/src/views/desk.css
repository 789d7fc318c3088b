.desk { display: grid; grid-template-columns: minmax(0, 1fr); align-content: start; gap: 0.6rem; }
.desk :global([role="tab"]) { padding-inline: 0.25rem; }

/* A table and its toolbar bring their own spacing, so they do without the panel's grid. */
.books { display: block; }

/* The books' columns only fit if they're closer than usual, and the longest text wraps. */
@media (width >= 760px) {
  .books :global(td), .books :global(th) { padding-inline: 0.5rem; font-size: 0.82rem; }
  .books :global(td.wrap) { min-width: 7.25rem; }
  .accounts :global(th button) { height: auto; padding-block: 0.25rem; text-align: end; white-space: normal; }
}
