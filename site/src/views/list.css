.edge {
  display: flex;
  align-items: center;
  gap: 0.35rem;
  color: var(--muted-foreground);
  font: 0.78rem / 1.2rem var(--font-script);
}

.edge span { position: relative; z-index: 1; display: flex; font-size: 0.65rem; }
.edge.typed { color: var(--playhead); }
.edge.on_cut { color: var(--foreground); }

.said {
  padding-inline-start: 0.55rem;
  border-inline-start: 3px solid var(--voice);
  line-height: 1.2rem;
  white-space: normal;
  overflow-wrap: anywhere;
}

.speed, .row-link { color: var(--muted-foreground); }
.speed.hurried { color: var(--rush); font-weight: 700; text-decoration: underline wavy 1px; }
