.pilots { display: flex; flex-wrap: wrap; align-items: center; gap: 0.5rem; }
.pilots > div { flex: 1 1 16rem; }

.herd {
  display: grid;
  grid-template-columns: repeat(4, minmax(0, 1fr));
  gap: 0.75rem;
  margin: 0.75rem 0;
  padding: 0;
}

li {
  display: grid;
  grid-template-rows: auto 1fr;
  gap: 0.4rem;
  margin: 0;
  padding: 0.6rem;
  border: 1px solid var(--border);
  border-radius: 14px;
  background: var(--card);
}

.picture { position: relative; border-radius: 9px; background: #cfdde4; }
.owned .picture { background: var(--morning-sky); }
.picture :global(svg) { display: block; height: 6.5rem; margin-inline: auto; }
.tag { position: absolute; inset: 0.4rem auto auto 0.4rem; padding: 0 0.5rem; border-radius: 1rem; background: var(--card); font-size: 0.75rem; }

h3 small { font: 0.8rem var(--font-sans); white-space: nowrap; }
dl { display: grid; grid-template-columns: auto auto; gap: 0; font-size: 0.8rem; }
dd { font-weight: 600; text-align: end; }
.buy { padding-inline: 0.25rem; white-space: normal; }
.buy:enabled { border-color: var(--gold); background: var(--cream); }

@media (width < 760px) {
  .herd { grid-template-columns: repeat(2, minmax(0, 1fr)); gap: 0.5rem; }
  dl { font-size: 0.7rem; }
}
