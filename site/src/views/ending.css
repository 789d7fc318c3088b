.ending { gap: 0.75rem; border: 2px solid var(--gold); outline: none; text-align: center; }
h2 { font-size: 1.8rem; }

.parade {
  display: flex;
  flex-wrap: wrap;
  justify-content: center;
  gap: 0.5rem 0;
  padding: 1rem 0.5rem;
  border-radius: 10px;
  background: var(--morning-sky);
}

.parade :global(.emblem) { flex: 1 1 25%; max-width: 5.5rem; min-width: 0; }
