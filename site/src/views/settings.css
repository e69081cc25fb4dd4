.limit { display: grid; grid-template-columns: 1fr auto; align-items: baseline; gap: 0.2rem; }
.limit small { color: var(--muted-foreground); }
.limit input { grid-column: 1 / -1; width: 100%; }
