.editor {
  display: grid;
  grid-template: auto minmax(0, 1fr) auto / minmax(0, 1fr);
  height: 100%;
  background: #faf6ec;
  color: #26221b;
}

header, footer {
  display: flex;
  flex-wrap: wrap;
  align-items: baseline;
  justify-content: space-between;
  gap: 0.4rem 1rem;
  padding: 0.6rem 1rem;
  background: #f1ebdc;
}

label { font-weight: 650; }
.legend, small { color: #675f4f; font-size: 0.78rem; }
.legend { display: flex; gap: 0.9rem; margin: 0; padding: 0; list-style: none; }
.legend li { margin: 0; }
.legend code:not(.time) { padding: 0; border: 0; background: none; }

#cuts {
  width: 100%;
  min-height: 0;
  max-height: 5.5rem;
  background: #fffdf7;
  font: 0.85rem / 1.5 var(--font-script);
  resize: none;
}

.scroller { overflow: hidden auto; contain: strict; }
.editor:has(#script:focus-visible) header { box-shadow: inset 0 -2px var(--ring); }
.sheet { position: relative; min-height: 100%; }

/* These two have to wrap at the very same places. */
.marked, #script {
  padding: 1rem 1.25rem 2rem 4.25rem;
  font: 0.94rem / 1.9rem var(--font-script);
  font-kerning: none;
  font-variant-ligatures: none;
  letter-spacing: 0;
  white-space: pre-wrap;
  overflow-wrap: break-word;
  tab-size: 4;
}

/* A phone zooms in on any smaller field. */
@media (pointer: coarse) {
  .marked, #script { padding-left: 3.5rem; font-size: 1rem; }
}

#script {
  position: absolute;
  inset: 0;
  width: 100%;
  height: 100%;
  max-height: none;
  overflow: hidden;
  border: 0;
  border-radius: 0;
  outline: 0;
  box-shadow: none;
  background: none;
  color: transparent;
  caret-color: #26221b;
  resize: none;
  field-sizing: fixed;
}

#script::placeholder { color: #877e6b; }
#script::selection { background: rgb(60 120 220 / 0.25); }

.line { position: relative; min-height: 1lh; }

.clock {
  position: absolute;
  right: calc(100% + 0.9rem);
  color: #776f5d;
  font-size: 0.7rem;
  white-space: nowrap;
}

/* A stroke looks bold, without changing any letter's width. */
.speaker { color: var(--voice); -webkit-text-stroke: 0.6px; }
.time { border-radius: 4px; background: #e4ddc9; color: #4a4333; }
.unused-time { border-radius: 4px; background: #fbdcd6; color: var(--rush); text-decoration: line-through; }
.aside { color: #776f5d; }
.speech, .trim { position: relative; }
.showing { border-radius: 3px; background: #fdeab5; }
#spoken { padding: 0; border-radius: 3px; background: var(--playhead); color: inherit; }

.after-break::before {
  content: "";
  position: absolute;
  top: 0;
  left: calc(-0.5ch - 1px);
  width: 2px;
  height: 1.15em;
  border-radius: 1px;
  background: #d39b2a;
}

.rushed {
  text-decoration: underline wavy var(--rush) 1px;
  text-decoration-skip-ink: none;
  text-underline-offset: 0.2em;
}

/* The label takes no room, and hangs between the lines. */
.trim b {
  position: absolute;
  top: 1.55em;
  right: 0;
  padding: 0 0.4rem;
  border-radius: 1rem;
  background: var(--rush);
  color: white;
  font: 700 0.7rem / 0.9rem var(--font-sans);
  white-space: nowrap;
}
