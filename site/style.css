@import "stet/look";

@palette { color: #c2412f; gray: warm }

:root {
  --radius: 10px;
  --font-sans: "Avenir Next", "Segoe UI", Roboto, "Liberation Sans", sans-serif;
  --font-heading: "Iowan Old Style", "Palatino Linotype", Georgia, "Liberation Serif", serif;

  --paper: #faf4e6;
  --gold: #c9922f;
  --cream: #fdebbd;

  /* public/icon.svg can't read these, so it has its own copy of the sky. */
  --sky: #8fcbec;
  --sunrise: #ffe2bd;
  --morning-sky: linear-gradient(var(--sky) 30%, var(--sunrise));
  --rain: #4670a8;

  /* The gauge's colors, and the empty part of any bar. */
  --green: #3f8f5b;
  --amber: #e9a23b;
  --red: #c2412f;
  --track: #cbdcee;

  /* A voucher's three states have the same colors everywhere. */
  --waiting: var(--amber);
  --flown: var(--green);
  --refunded: var(--red);
}

html, body, .page { background: var(--paper); }
h1, h2, h3, p, dl, dd { margin: 0; }
h1 { font-size: 1.75rem; line-height: 1.1; }
h2, h3 { font: 700 1.2rem / 1.25 var(--font-heading); }

.page { max-width: 1360px; margin-inline: auto; padding: 0.75rem 1.25rem 2rem; }
.masthead { display: flex; flex-wrap: wrap; align-items: center; gap: 0.75rem; }
.masthead > .emblem { width: 4rem; padding: 0.4rem; border-radius: 14px; background: var(--sky); }

.tools { display: grid; margin-inline-start: auto; }
.page > .alert { margin-top: 0.75rem; border: 1px solid var(--amber); }

main {
  display: grid;
  grid-template: auto 1fr / minmax(0, 1fr) 21rem;
  gap: 0.75rem 1.25rem;
  margin-top: 0.75rem;
}

.office { display: grid; grid-area: 1 / 2 / 3; align-content: start; gap: 0.75rem; }

.panel {
  display: grid;
  align-content: start;
  gap: 0.5rem;
  padding: 0.85rem 1.1rem;
  border: 1px solid var(--border);
  border-radius: 14px;
  background: var(--card);
}

@media (width < 1040px) {
  .page { padding-inline: 0.75rem; }
  main { grid-template: none / minmax(0, 1fr); }
  .office { grid-area: auto; grid-template-columns: repeat(auto-fit, minmax(18rem, 1fr)); }
}

@media (width < 520px) {
  .masthead { gap: 0.5rem; }
  .masthead > .emblem { width: 2.9rem; padding: 0.25rem; }
  .masthead h1 { font-size: 1.25rem; }
  .masthead p { font-size: 0.72rem; }
}

@media (prefers-reduced-motion: reduce) {
  * { animation: none !important; transition: none !important; }
}

/* A contrast theme wipes out backgrounds, so whatever is drawn as one opts out with
   forced-color-adjust. These colors stand out on black and on white alike. */
@media (forced-colors: active) {
  :root { --amber: #b87407; --red: #e0402a; --track: Canvas; --waiting: CanvasText; }
}
