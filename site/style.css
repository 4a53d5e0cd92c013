@import "stet/look";
@palette { color: #e0709a }

:root {
  --night: #120e1c;
  --salt: #f8e8ec;
  --rose: #f59ab8;
  --amber: #ffc260;
  --dim: #b5a3b8;
  --rule: #2c2238;
  --font-heading: "Iowan Old Style", Palatino, "Palatino Linotype", Georgia, serif;
  --font-size: 14px;
}

html, body { height: 100%; overflow: hidden; background: var(--night); }

/* No panel lies over the picture, and its size doesn't depend on the caption, the trial or the legend. */
main {
  display: grid;
  grid-template:
    "header header stage" minmax(0, 1fr)
    "trial  trial  stage" auto
    "legend zoom   stage" auto
    "footer footer footer" auto
    / 9.5rem 7.5rem minmax(0, 1fr);
  height: 100dvh;
  background: var(--night);
  color: var(--salt);
  user-select: none;
}

.stage { grid-area: stage; position: relative; overflow: hidden; outline: 1px solid var(--rule); }
canvas { position: absolute; inset: 0; width: 100%; height: 100%; touch-action: none; cursor: crosshair; }

.crosshair {
  position: absolute;
  width: 15px;
  height: 15px;
  translate: -50% -50%;
  background:
    linear-gradient(var(--salt) 0 0) center / 100% 1px no-repeat,
    linear-gradient(var(--salt) 0 0) center / 1px 100% no-repeat,
    linear-gradient(var(--night) 0 0) center / 100% 3px no-repeat,
    linear-gradient(var(--night) 0 0) center / 3px 100% no-repeat;
  pointer-events: none;
}

main > header { grid-area: header; padding: 0.7rem 0.8rem 0; }
h1 { margin: 0; font: italic 400 1.9rem/1.2 var(--font-heading); }
.bed, .ledger dt { color: var(--dim); font-size: 0.7rem; letter-spacing: 0.08em; text-transform: uppercase; }
main > header p { margin: 0.2rem 0 0; }
.notice { position: fixed; inset: 45% 0 auto; text-align: center; }

main > footer {
  grid-area: footer;
  display: flex;
  flex-wrap: wrap;
  align-items: center;
  justify-content: space-between;
  gap: 0.6rem 2rem;
  padding: 0.6rem 1.5rem;
  border-top: 1px solid var(--rule);
  background: var(--night);
}

.ledger { display: flex; flex-wrap: wrap; gap: 0.3rem 1.4rem; }
.ledger dd { margin: 0; font-size: 1.1rem; font-variant-numeric: tabular-nums; }
.ledger .rose { min-width: 10ch; }
.rose { color: var(--rose); }
.amber { color: var(--amber); }
.measure { white-space: nowrap; }

.trial { grid-area: trial; display: grid; gap: 0.5rem; margin: 0 0.8rem; padding: 0.6rem 0; border-block: 1px solid var(--rule); }
.trial p { min-height: 3lh; margin: 0; }
.trial div { display: flex; gap: 0.5rem; }

.zoomable-buttons { grid-area: zoom; position: static; place-self: end; margin: 0 0.8rem 0.6rem 0; }

.legend { grid-area: legend; margin: 0; padding: 0.6rem 0 0.6rem 0.8rem; font-size: 0.78rem; list-style: none; }
.legend li { margin: 0; }
.legend span { display: inline-block; width: 0.65em; height: 0.65em; margin-right: 0.6em; border-radius: 50%; outline: 1.5px solid; }

.controls { display: flex; flex-wrap: wrap; gap: 0.5rem; }

.about { width: 36rem; background: #1c1528; user-select: text; }
.about h2 { font: italic 400 1.6rem/1.2 var(--font-heading); outline: none; }
.about p { color: var(--salt); }
.about > button { margin-top: 1rem; }

/* In a short window, the trial is a band under the picture. */
@media (max-height: 560px) {
  main {
    grid-template:
      "header header stage" auto
      "legend zoom   stage" minmax(0, 1fr)
      "legend zoom   trial" auto
      "footer footer footer" auto
      / 9.5rem 7.5rem minmax(0, 1fr);
  }

  .legend { align-self: end; }
}

/* As a band, it has room for its longest words, so they never move the picture. */
@media (max-height: 560px), (max-aspect-ratio: 6/5) {
  .trial { grid-template-columns: minmax(0, 1fr) auto; align-items: center; margin: 0; padding: 0.3rem 0.8rem; border-top: 0; }
  .trial p { height: 2lh; min-height: 0; align-content: center; line-height: 1.25; }
}

@media (max-height: 560px) and (max-width: 840px) and (min-height: 401px), (max-height: 400px) and (max-width: 720px), (max-width: 600px) {
  .trial p { height: 3lh; }
}

@media (max-width: 420px) {
  .trial p { height: 4lh; }
  .trial div { flex-direction: column; gap: 0.25rem; }
}

/* With no room at the side, the words go above and below, in bands of a fixed height. */
@media (max-aspect-ratio: 6/5) {
  main {
    grid-template:
      "header header" auto
      "stage  stage" 1fr
      "trial  trial" auto
      "legend zoom" auto
      "footer footer" auto
      / minmax(0, 1fr) auto;
  }

  .hint { height: 3lh; }

  .legend {
    display: grid;
    grid: repeat(3, 1lh) / auto-flow max-content;
    column-gap: 1em;
    font-size: min(0.78rem, 3.2vw);
  }
}

@media (max-width: 600px) {
  h1 { font-size: 1.4rem; }
  main > footer { padding-inline: 0.8rem; }
  .ledger dd { font-size: 0.9rem; }
}

/* On a small phone, or one on its side, the words shrink to leave room for the picture. */
@media (max-height: 400px), (max-width: 720px) and (max-height: 640px) {
  :root { font-size: 85%; --font-size: 12px; --spacing: 3.5px; }
  .ledger { margin: 0; }
}
