.scene {
  margin: 0;
  overflow: hidden;
  border: 1px solid var(--border);
  border-radius: 14px;
  background: var(--card);
}

svg {
  display: block;
  width: 100%;
  background: var(--sky) linear-gradient(transparent 15%, var(--sunrise) 72%);
  transition: background-color 0.8s;
}

.spring { --far-hills: #a9cbb0; --middle-hills: #93c27c; --field: #76b25c; --leaves: #f5cbd6; }
.summer { --far-hills: #a3c5a0; --middle-hills: #d9c66a; --field: #7fae4c; --leaves: #47853f; }
.autumn { --far-hills: #c3bb98; --middle-hills: #c2a45c; --field: #93a051; --leaves: #cf6a2e; }
.winter { --far-hills: #cfdbe6; --middle-hills: #e4edf1; --field: #b3cbc6; --leaves: #7e9a94; }
.wet svg { background: #8493a8 linear-gradient(transparent 15%, #c4cdd3 72%); }

.craft { transition: translate 0.9s ease-in-out, scale 0.9s ease-in-out; }
.aloft .sway { animation: sway 2.8s ease-in-out infinite alternate; }

figcaption {
  display: flex;
  flex-wrap: wrap;
  justify-content: space-between;
  gap: 0 0.75rem;
  margin: 0;
  padding: 0.4rem 0.75rem;
  color: var(--foreground);
  font-size: 0.875rem;
}

@keyframes sway {
  from { rotate: -2deg; }
  to { rotate: 2deg; translate: 0 -7px; }
}

@media (width < 640px) {
  figcaption { flex-direction: column; padding-inline: 0.5rem; font-size: 0.78rem; }
}
