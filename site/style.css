@import "stet/look";

@palette { color: #f0b43c; gray: neutral }

/* Each view's own rules are beside it, in src/views. */
:root {
  --font-script: ui-monospace, "SF Mono", Menlo, Consolas, "Liberation Mono", monospace;
  --rush: light-dark(#c22f22, #ff7d70);
  --playhead: #ffc94d;
}

.voice-0 { --voice: light-dark(#4a4333, #d6d3cd); }
.voice-1 { --voice: light-dark(#0b6f7c, #6fd3dc); }
.voice-2 { --voice: light-dark(#6b45b8, #bda6f7); }
.voice-3 { --voice: light-dark(#3f7018, #a6d67d); }
.voice-4 { --voice: light-dark(#a82f76, #f3a0cd); }
.voice-5 { --voice: light-dark(#2459b8, #92b8f9); }

.app {
  display: flex;
  flex-direction: column;
  height: 100dvh;
  min-height: 36rem;
}

.app > .alert { margin: 0; border-radius: 0; }
.app > main { display: grid; flex: 1; grid-template: minmax(0, 1fr) auto / minmax(0, 1fr); min-height: 0; }

/* On a narrow screen the parts are one above another, and the whole page scrolls. */
.app.is-stacked { height: auto; }
.app.is-stacked > main { display: block; }
.app.is-stacked .preview { height: calc(52vw + 4rem); max-height: 24rem; }
.app.is-stacked .editor { height: 32rem; }
.app.is-stacked .output { height: 26rem; }

/* The table of subtitles fills its pane, and gives its text whatever width is left. */
#subtitles { height: 100%; max-height: 100%; margin: 0; padding: 0; border: 0; border-radius: 0; }
#subtitles table { min-width: 0; }
#subtitles :is(th, td) { padding-inline: 0.75rem; }
#subtitles td { padding-block: 0.3rem; }
#subtitles th:nth-child(1) { width: 4rem; }
#subtitles th:nth-child(2) { width: 8.25rem; }
#subtitles th:nth-child(4) { width: 5.75rem; }
#subtitles :is(th, td):last-child { padding-inline-end: 1rem; }

@container output (max-width: 35rem) {
  #subtitles table { font-size: 0.8rem; }
  #subtitles :is(th, td) { padding-inline: 0.3rem; }
  #subtitles th:nth-child(1) { width: 3rem; }
  #subtitles th:nth-child(2) { width: 7.25rem; }
  #subtitles :is(th, td):nth-child(4) { display: none; }
}
