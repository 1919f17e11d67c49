@import "stet/look";

@palette { color: #5b6bd6 }

:root {
  --radius: 12px;
  --font-heading: "Iowan Old Style", "Palatino Linotype", Palatino, Georgia, "Liberation Serif", serif;
  --gold: #ffd766;
  --night: #10142e;
  --panel: #1a2045;
  --soft: #b4bbe0;
  --side: 18.5rem;
  /* The sky is as large as it can be with its controls still in the window. */
  --sky-width: max(30rem, (100dvh - 14.5rem) * 5 / 3);
}

html, body { background: var(--night) }

.page {
  display: grid;
  grid-template-columns: minmax(0, 1fr);
  gap: 0.5rem;
  max-width: calc(var(--sky-width) + var(--side) + 3rem);
  margin-inline: auto;
  padding: 0.75rem 1rem;
  background: none;
}

.page > header { display: flex; flex-wrap: wrap; align-items: center; gap: 0.25rem }
h1 { margin-inline-end: auto; font-size: 1.7rem; font-weight: 500; letter-spacing: 0 }
h1 em { color: var(--gold) }

canvas { display: block; width: 100%; height: auto; aspect-ratio: 5 / 3; border-radius: var(--radius) }

[role=tablist] { gap: 0.25rem; border: 0; box-shadow: none }

[role=tab] {
  flex: 1 0 auto;
  justify-content: center;
  height: auto;
  margin: 0;
  padding: 0.4rem 0.6rem;
  border: 0;
  border-radius: 10px;
  color: var(--soft);
}

[role=tab][aria-selected=true] { background: var(--panel); box-shadow: inset 0 -2px var(--gold); color: white }
[role=tabpanel] { padding: 0 }

.play { display: grid; grid-template-columns: minmax(0, 1fr) var(--side); gap: 1rem; align-items: start }

.easel { display: grid; grid-template-columns: minmax(0, 1fr); gap: 0.5rem }
.stage { position: relative }
#sky.drawing { cursor: crosshair; touch-action: none; user-select: none }

.toolbar { display: flex; flex-wrap: wrap; align-items: center; gap: 0.4rem; min-height: 2.75rem }

.vapor { flex: 1 1 8rem; gap: 0.25rem; margin-inline: 0.5rem; color: var(--soft); font-variant-numeric: tabular-nums }
.vapor progress { width: 100%; height: 0.5rem; --primary: white }
.vapor.spent { color: #ff9d8f }

.tools { display: flex; align-items: center; gap: 0.25rem; margin: 0; padding: 0; border: 0 }

button.primary { background: var(--gold); border-color: var(--gold); color: #2b2200; font-weight: 600 }
button.go { min-width: 11rem; min-height: 2.6rem }

.clock { display: flex; align-items: center; gap: 0.75rem; color: var(--soft); font-variant-numeric: tabular-nums }
.clock .now { min-width: 4.2em; color: white }
.clock input { flex: 1; min-width: 0; height: 1.25rem; min-height: 0; accent-color: var(--gold) }
.clock .arrival { color: var(--gold) }

.verdict {
  position: absolute;
  inset: 0.75rem 0 auto;
  width: fit-content;
  margin-inline: auto;
  padding: 0.5rem 1.25rem;
  border-radius: var(--radius);
  background: rgb(16 20 46 / 0.78);
  text-align: center;
  pointer-events: none;
}

.remark { font: italic 1.2rem var(--font-heading) }
.remark .stars { margin-inline-end: 0.6rem; font-style: normal }
.sum { font-size: 1rem }
.sum strong { font-size: 1.3em }
.covered { color: var(--gold) }
.strays { color: #ff9d8f }

.stars { color: rgb(255 255 255 / 0.22); white-space: nowrap }
.stars .earned { color: var(--gold) }
