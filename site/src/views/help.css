.help { width: min(32rem, 100vw); max-width: none; }
header { display: flex; align-items: center; justify-content: space-between; }
h2 { margin: 0; }
h3 { margin-block: 1.25rem 0.25rem; }

.marks { display: grid; grid-template-columns: 9rem 1fr; align-items: baseline; gap: 0.6rem 1rem; }
.marks dt { margin: 0; color: var(--playhead); font: 0.82rem / 1.5 var(--font-script); }
.marks dd { margin: 0; }
