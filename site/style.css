@import "stet/look";

@palette { color: #c2412f; gray: warm }

:root {
  --radius: 10px;
  --font-sans: "Avenir Next", "Segoe UI", Roboto, "Liberation Sans", sans-serif;
  --font-heading: "Iowan Old Style", "Palatino Linotype", Georgia, "Liberation Serif", serif;

  /* A voucher's three states have the same colors everywhere. */
  --waiting: #e9a23b;
  --flown: #3f8f5b;
  --refunded: #c2412f;
  --rain: #cbdcee;
  --paper: #faf4e6;
}

body { background: var(--paper); }
h1, h2, h3, p, dl, dd { margin: 0; }
h1 { font-size: 1.75rem; line-height: 1.1; }
h2 { font-size: 1.2rem; }

.page { max-width: 1360px; margin-inline: auto; padding: 0.75rem 1.25rem 2rem; }
.masthead { display: flex; flex-wrap: wrap; align-items: center; gap: 0.75rem; }
.masthead > .emblem { width: 4rem; padding: 0.4rem; border-radius: 14px; background: #8fcbec; }

@media (prefers-reduced-motion: reduce) {
  * { animation: none !important; transition: none !important; }
}
