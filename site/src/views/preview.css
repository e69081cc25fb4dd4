.preview {
  display: grid;
  grid-template: minmax(0, 1fr) auto / minmax(0, 1fr);
  height: 100%;
  padding: 0.9rem 1rem 0;
  background: #070708;
}

.stage { display: grid; place-items: center; container-type: size; }

.picture {
  position: relative;
  width: min(100cqw, 100cqh * 16 / 9);
  aspect-ratio: 16 / 9;
  overflow: hidden;
  border-radius: 4px;
  outline: 1px solid #ffffff1f;
  container-type: inline-size;
}

.tint-0 { background: #141b24; }
.tint-1 { background: #241c16; }
.tint-2 { background: #13211d; }
.tint-3 { background: #1e1826; }

/* This is the title-safe area. */
.picture::before { content: ""; position: absolute; inset: 5%; border: 1px dashed #ffffff14; }

.shot {
  position: absolute;
  top: 8%;
  left: 7%;
  color: #ffffff8c;
  font: 0.72rem var(--font-script);
}

.caption {
  position: absolute;
  inset: auto 2% 9%;
  display: flex;
  justify-content: center;
  color: white;
  font-size: min(5cqw, 172cqw / var(--line-length));
  line-height: 1.3;
  text-align: center;
  text-shadow: 0 1px 3px black;
}

.lines { flex: none; width: 100%; transform-origin: bottom; }
.lines.whole { width: max-content; }
.caption p { margin: 0; overflow-wrap: anywhere; }

.transport {
  display: grid;
  grid-template-columns: 1fr auto 1fr;
  align-items: center;
  padding: 0.5rem 0;
}

.buttons { display: flex; gap: 0.4rem; }
.play { border-radius: 50%; }
.timecode { color: var(--playhead); font: 1.05rem var(--font-script); }
.frame-number { justify-self: end; color: var(--muted-foreground); font: 0.8rem var(--font-script); }
