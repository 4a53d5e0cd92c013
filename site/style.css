@import "stet/look";
@palette { color: #e0709a }

:root {
  --night: #120e1c;
  --salt: #f8e8ec;
  --rose: #f59ab8;
  --amber: #ffc260;
  --dim: #b5a3b8;
  --font-heading: "Iowan Old Style", Palatino, "Palatino Linotype", Georgia, serif;
  --font-size: 14px;
}

html, body { height: 100%; overflow: hidden; background: var(--night); }
main { display: grid; grid-template: 1fr auto / 100%; height: 100dvh; color: var(--salt); user-select: none; }
.stage { position: relative; }
canvas { position: absolute; inset: 0; width: 100%; height: 100%; touch-action: none; cursor: crosshair; }

/* The title lies over the picture, and lets the pointer through to it. */
main > header {
  position: fixed;
  pointer-events: none;
  top: 0.7rem;
  left: 0.8rem;
  padding: 0.5rem 0.8rem 0.6rem;
  border-radius: 6px;
  background: #120e1cdd;
}

h1 { margin: 0; font: italic 400 1.9rem/1.2 var(--font-heading); }
.bed, .ledger dt { color: var(--dim); font-size: 0.7rem; letter-spacing: 0.08em; text-transform: uppercase; }
main > header p { margin: 0.2rem 0 0; }
.hint { max-width: 18rem; }
.notice { position: fixed; inset: 45% 0 auto; text-align: center; }

main > footer {
  display: flex;
  flex-wrap: wrap;
  align-items: center;
  justify-content: space-between;
  gap: 0.6rem 2rem;
  padding: 0.6rem 1.5rem;
  border-top: 1px solid #2c2238;
  background: var(--night);
}

.ledger { display: flex; flex-wrap: wrap; gap: 0.3rem 1.4rem; }
.ledger dd { margin: 0; font-size: 1.1rem; font-variant-numeric: tabular-nums; }
.ledger .rose { min-width: 10ch; }
.rose { color: var(--rose); }
.amber { color: var(--amber); }

.legend {
  position: absolute;
  left: 0.8rem;
  bottom: 0.7rem;
  margin: 0;
  padding: 0.4rem 0.7rem;
  border-radius: 6px;
  background: #120e1cdd;
  font-size: 0.78rem;
  list-style: none;
  pointer-events: none;
}

.legend li { margin: 0; }
.legend span { display: inline-block; width: 0.65em; height: 0.65em; margin-right: 0.6em; border-radius: 50%; }

.controls { display: flex; flex-wrap: wrap; gap: 0.5rem; }

.about { width: 36rem; background: #1c1528; user-select: text; }
.about h2 { font: italic 400 1.6rem/1.2 var(--font-heading); }
.about p { color: var(--salt); }
.about > button { margin-top: 1rem; }

@media (max-width: 600px) {
  h1 { font-size: 1.4rem; }
  main > header, main > footer { padding-left: 0.8rem; }
  main > footer { padding-right: 0.8rem; }
  .ledger dd { font-size: 0.9rem; }
}
