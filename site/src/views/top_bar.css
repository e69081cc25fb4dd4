header {
  display: flex;
  align-items: center;
  gap: 1rem;
  padding: 0.45rem 0.75rem 0.45rem 1rem;
  border-bottom: 1px solid var(--border);
  background: var(--sidebar);
}

h1 { display: flex; flex: none; align-items: center; gap: 0.5rem; margin: 0; font-size: 1rem; }
h1 :global(svg) { color: var(--playhead); font-size: 1.25rem; }

p { margin: 0; color: var(--muted-foreground); font-size: 0.82rem; }

.tools { display: flex; flex: none; margin-inline-start: auto; }

@media (max-width: 1080px) {
  p { display: none; }
}

@media (max-width: 480px) {
  header { flex-wrap: wrap; gap: 0; }
}
