.broken { font-weight: 600; }
