@import "stet/look";

@palette { color: #5b6bd6 }

:root {
  --radius: 12px;
  --font-heading: "Iowan Old Style", "Palatino Linotype", Palatino, Georgia, "Liberation Serif", serif;
  --gold: #ffd766;
  --night: #10142e;
  --panel: #1a2045;
  --stray: #ff9d8f;
  --soft: #b4bbe0;
  --side: 18.5rem;
  /* The sky is as large as it can be with its controls still in the window. */
  --sky-width: max(30rem, (100dvh - 13.25rem) * 5 / 3);
}

/* The look's own grays would be muddy against the night. */
.page.dark {
  --background: var(--night);
  --card: var(--panel);
  --popover: var(--panel);
  --muted: #272f60;
  --secondary: #2d3670;
  --accent: #343e80;
  --border: #343e80;
  --muted-foreground: var(--soft);
}

html, body { background: var(--night) }

.page {
  display: grid;
  grid-template-columns: minmax(0, 1fr);
  gap: 0.5rem;
  max-width: calc(var(--sky-width) + var(--side) + 3rem);
  margin-inline: auto;
  padding: 0.75rem 1rem;
  background: none;
}

.page > header { display: flex; flex-wrap: wrap; align-items: center; gap: 0.25rem }
h1 { margin: 0 auto 0 0; font-size: 1.7rem; font-weight: 500; letter-spacing: 0 }
h1 em { color: var(--gold) }

canvas { display: block; width: 100%; height: auto; aspect-ratio: 5 / 3; border-radius: var(--radius) }

[role=tablist] { gap: 0.25rem; border: 0; box-shadow: none }

[role=tab] {
  flex: 1 0 auto;
  justify-content: center;
  height: auto;
  margin: 0;
  padding: 0.4rem 0.6rem;
  border: 0;
  border-radius: 10px;
  color: var(--soft);
}

[role=tab][aria-selected=true] { background: var(--panel); box-shadow: inset 0 -2px var(--gold); color: white }
[role=tabpanel] { padding: 0 }

.play { display: grid; grid-template-columns: minmax(0, 1fr) var(--side); gap: 1rem; align-items: start }

.easel { display: grid; grid-template-columns: minmax(0, 1fr); gap: 0.5rem }
#sky.drawing { cursor: crosshair; touch-action: none; user-select: none }

.toolbar { display: flex; flex-wrap: wrap; align-items: center; gap: 0.4rem; min-height: 2.75rem }

.vapor { flex: 1 1 8rem; gap: 0.25rem; margin-inline: 0.5rem; color: var(--soft); font-variant-numeric: tabular-nums }
.vapor progress { width: 100%; height: 0.5rem; overflow: hidden; border: 0; border-radius: 1rem; background: var(--muted); appearance: none }
.vapor progress::-webkit-progress-bar { height: 100%; background: var(--muted) }
.vapor progress::-webkit-progress-value { border-radius: 1rem; background: white }
.vapor progress::-moz-progress-bar { border-radius: 1rem; background: white }
.vapor.spent { color: var(--stray) }

.tools { display: flex; align-items: center; gap: 0.25rem; margin: 0; padding: 0; border: 0 }

button.primary { background: var(--gold); border-color: var(--gold); color: #2b2200; font-weight: 600 }
button.go { min-width: 11rem; min-height: 2.6rem }

.clock { display: flex; align-items: center; gap: 0.75rem; color: var(--soft); font-variant-numeric: tabular-nums }
.clock .now { min-width: 4.2em; color: white }
.clock input { flex: 1; min-width: 0; height: 1.25rem; min-height: 0; accent-color: var(--gold) }
.clock .arrival { color: var(--gold) }

.stars { color: rgb(255 255 255 / 0.22); white-space: nowrap }
.stars .earned { color: var(--gold) }
[role=tab] .stars { font-size: 0.75rem }

aside { display: grid; grid-template-columns: minmax(0, 1fr); gap: 0.6rem }
aside section { display: grid; gap: 0.55rem; padding: 0.8rem 0.9rem; border-radius: var(--radius); background: var(--panel) }
aside :is(p, ul, ol, h2, h3) { margin: 0; padding: 0; list-style: none }
aside button { height: auto; white-space: normal }
aside li { margin: 0 }
aside p { color: var(--soft) }
aside h2 { font: 1.5rem var(--font-heading); overflow-wrap: anywhere }
aside h2 em { color: var(--gold); font-style: normal; letter-spacing: 0.06em }
aside h3 { font: 1.15rem var(--font-heading) }

.briefing, .verdict { min-height: 14rem; align-content: space-between }
.briefing header { display: flex; flex-wrap: wrap; align-items: baseline; justify-content: space-between }
.goals { display: flex; justify-content: space-between }

.verdict { align-content: center; text-align: center }
.verdict .stars { font-size: 2rem; line-height: 1 }
.verdict .remark { color: white; font: italic 1.2rem var(--font-heading) }
.sum strong { color: white; font-size: 1.35em }
.covered { color: var(--gold) }
.strays { color: var(--stray) }

/* This stands where a button was, and is as tall. */
.in-use { line-height: 2rem }
@media (pointer: coarse) { .in-use { line-height: 2.75rem } }

aside .ghosts { grid-template-columns: auto 1fr; align-items: center }
.ghosts ol { display: flex; flex-wrap: wrap; justify-content: end; gap: 0.25rem }
.ghosts ol li { min-width: 2rem; padding: 0.1rem 0.3rem; border-radius: 1rem; background: var(--muted); color: var(--soft); text-align: center }
.ghosts ol li:first-child { color: white; font-weight: 600 }

.legend { display: flex; grid-column: 1 / -1; justify-content: space-between; color: var(--soft); font-size: 0.8rem }
.legend li::before { content: ""; display: inline-block; width: 0.6rem; height: 0.6rem; margin-inline-end: 0.3rem; border-radius: 50% }
.legend .hit::before { background: #8dffc9 }
.legend .stray::before { box-shadow: inset 0 0 0 1.5px var(--stray) }
.legend .mist::before { background: rgb(255 255 255 / 0.3) }

.best h3 { display: flex; justify-content: space-between }
.best > canvas { border-radius: 8px }
.choice { display: flex; align-items: center; justify-content: space-between; gap: 0.4rem }
.choice > button { flex: none }
.actions { display: flex; gap: 0.4rem }
.actions > button { flex: auto; padding-inline: 0.4rem }

aside .nothing-yet {
  display: grid;
  place-items: center;
  aspect-ratio: 5 / 3;
  padding: 1.5rem;
  border: 1px dashed var(--border);
  border-radius: 8px;
  text-align: center;
}

dialog.show { width: min(96vw, (100dvh - 8.5rem) * 5 / 3); max-width: none; padding: 0.75rem; gap: 0.75rem }
dialog.show footer { display: flex; flex-flow: row wrap; align-items: center; gap: 0.5rem; margin: 0 }
dialog.show h2 { margin: 0 auto 0 0.25rem; font: italic 1.35rem var(--font-heading); overflow-wrap: anywhere }

/* The corner where toasts usually go has this dialog's buttons. */
.page:has(dialog.show) .toasts { --toasts-inset: 1rem 1rem auto auto }

dialog.own { width: min(96vw, 46rem) }
dialog.own input { font-size: 1.2rem; letter-spacing: 0.08em; text-transform: uppercase }
dialog.own ul { display: grid; grid-template-columns: repeat(auto-fit, minmax(min(18rem, 100%), 1fr)); gap: 0 1.25rem; margin: 0; padding: 0; list-style: none }

dialog.own li {
  display: grid;
  grid-template: auto auto 1fr / 10rem minmax(0, 1fr);
  place-items: start;
  gap: 0.15rem 0.75rem;
  margin: 0;
  padding-block: 0.5rem;
  border-top: 1px solid var(--border);
}

dialog.own li strong { font-weight: 500 }
dialog.own li button { align-self: end }
.picture { grid-row: 1 / 4; width: 100%; aspect-ratio: 5 / 3; border-radius: 8px; background: var(--muted) }
.picture canvas { border-radius: inherit }
.finding { overflow-wrap: anywhere }
.finding.refused { color: var(--soft); font-style: italic }
dialog.show input { flex: 0 1 14rem; width: auto; min-width: 0; color: var(--soft) }

dialog.album { width: min(96vw, 38rem) }
dialog.album .rows { max-height: max(8rem, 100dvh - 13rem) }
dialog.album td { white-space: normal }
dialog.album .row-link { color: var(--gold); overflow-wrap: anywhere }
dialog.album .points { display: inline-block; margin-inline-end: 0.25rem; white-space: nowrap }

dialog:is(.own, .album, .help) h2 { font: 1.5rem var(--font-heading); outline: none }
dialog.help { width: min(96vw, 36rem) }
dialog.help strong { color: var(--gold); font-weight: 600 }

.turn-phone { display: none; text-align: center }

/* Buttons keep their words for screen readers when there's only room for their icons. */
@media (max-width: 70rem) {
  [role=tab] { flex-direction: column; gap: 0; line-height: 1.2 }
  .tools .words { position: absolute; width: 1px; height: 1px; overflow: hidden; clip-path: inset(50%) }
}

@media (max-width: 56rem) {
  .play { grid-template-columns: minmax(0, 1fr) }
  aside { grid-template-columns: repeat(auto-fit, minmax(17rem, 1fr)); align-items: start }
  .briefing, .verdict { min-height: 0 }
}

@media (max-width: 36rem) {
  .page { padding-inline: 0.5rem }
  h1 { font-size: 1.25rem }
  .page > header .words { position: absolute; width: 1px; height: 1px; overflow: hidden; clip-path: inset(50%) }
  .go, .touch-up { flex: 1 0 40% }
  .vapor { flex-basis: calc(100% - 14rem) }
  .turn-phone { display: block }
  dialog:is(.own, .album) { padding: 1rem }
  dialog.own li { grid-template-columns: 8.75rem minmax(0, 1fr) }
  dialog.show { width: 100vw }
  dialog.show h2 { flex-basis: 100% }
  dialog.show input { flex: 1 1 4rem }
}

/* On a phone that's held sideways, the sky takes the whole height and its controls stand beside it. */
@media (orientation: landscape) and (max-height: 32rem) {
  .page { max-width: none; padding: 0.25rem 0.5rem; gap: 0.25rem }
  h1 { font-size: 1.25rem }
  .play { grid-template-columns: minmax(0, calc((100dvh - 0.5rem) * 5 / 3)) minmax(13rem, 1fr); grid-template-rows: auto auto 1fr; gap: 0.5rem }
  .easel { display: contents }
  #sky { position: sticky; top: 0.25rem; grid-row: 1 / 4 }
  .clock { flex-wrap: wrap; gap: 0 0.5rem }
  .clock .arrival { flex-basis: 100% }
  .vapor { flex-basis: 100% }
  .go, .touch-up { flex: 1 0 auto }
  button.go { min-width: 0 }
  aside { grid-template-columns: minmax(0, 1fr) }
  .choice, .actions, .legend, .goals { flex-wrap: wrap }
  .choice > button { flex: auto }
  dialog.show { width: min(96vw, (100dvh - 6.5rem) * 5 / 3) }
  dialog.show h2 { display: none }
  dialog.show input { flex: 1 1 4rem }
}
