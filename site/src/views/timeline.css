.timeline { padding: 0.25rem 1rem 0.4rem; border-top: 1px solid var(--border); background: var(--sidebar); }
header { display: flex; align-items: center; gap: 0.25rem; }

.overview { position: relative; flex: 1; height: 1.1rem; margin-inline-end: 0.5rem; contain: size layout; }
.overview svg, .overview input { position: absolute; inset: 0; width: 100%; height: 100%; }
.overview svg { border-radius: 3px; background: #ffffff0a; }
.overview rect { fill: var(--voice); }
.overview .hurried { fill: var(--rush); }
.overview .window { fill: #ffffff1a; }
.overview input { min-height: 0; margin: 0; appearance: none; background: none; cursor: pointer; }
.overview input::-webkit-slider-runnable-track { height: 100%; background: none; }
.overview input::-moz-range-track { background: none; }

.overview input::-webkit-slider-thumb {
  width: 3px;
  height: 100%;
  margin: 0;
  border: 0;
  border-radius: 0;
  appearance: none;
  background: var(--playhead);
}

.overview input::-moz-range-thumb { width: 3px; height: 100%; border: 0; border-radius: 0; background: var(--playhead); }

.lanes {
  position: relative;
  height: 5.4rem;
  overflow: hidden;
  cursor: col-resize;
  touch-action: pan-y;
  user-select: none;
}

.lanes > * { position: absolute; pointer-events: none; }
.tick, .cut b, .character { font: 0.68rem / 1rem var(--font-script); }
.tick { top: 0.1rem; padding-inline: 0.3rem; border-left: 1px solid #ffffff30; color: var(--muted-foreground); }
.character { width: 1ch; }

/* Only a labeled cut's line reaches the labels, so none is drawn through another's. */
.cut { top: 1.1rem; bottom: 1.1rem; display: flex; align-items: end; border-left: 1px solid #ffffffd0; }
.cut:has(b) { bottom: 0; }

/* The icon and margins have to fit in timeline.stet's label_trim. */
.cut b { display: flex; align-items: center; gap: 0.4ch; padding-inline: 0.5ch; white-space: nowrap; }
.cut b :global(svg) { width: 1.6ch; height: 1.6ch; }

.playhead { inset-block: 0 1.1rem; width: 2px; margin-left: -1px; background: var(--playhead); }

.block {
  top: 1.45rem;
  display: grid;
  align-content: center;
  height: 2.6rem;
  border: 1px solid color-mix(in srgb, var(--voice) 55%, transparent);
  border-radius: 5px;
  background: color-mix(in srgb, var(--voice) 15%, var(--sidebar));
  font-size: 0.7rem;
  line-height: 1.3;
}

.block span { margin-inline: 0.4rem; overflow: hidden; text-overflow: ellipsis; white-space: nowrap; }
.block.showing { border-color: var(--voice); background: color-mix(in srgb, var(--voice) 32%, var(--sidebar)); }
.block.hurried { --voice: var(--rush); }
.block.typed-start { border-left: 3px solid var(--playhead); }
.block.typed-end { border-right: 3px solid var(--playhead); }
