@import "stet/look";

@palette { color: #d93a2b; gray: cool }

:root {
  --font-heading: "Iowan Old Style", "Palatino Linotype", Palatino, Georgia, serif;
  --radius: 10px;

  --paper-red: #e0412f;
  --paper-white: #fbf7ee;
  --night: #131c2e;
  --mat: #22385a;
  --ink: #1d2740;
  --faded-ink: #525c75;
  --mist: #aab9d3;
  --gold: #ffd479;
}

body { background: var(--night) }

.page { min-height: 100dvh; background: var(--night); color: var(--paper-white) }

/* The look's controls take on the table's blue. */
.dark {
  --secondary: #253859;
  --accent: #31486f;
  --muted: #1c2b47;
  --selected: #3d5783;
  --popover: #1a2740;
  --muted-foreground: var(--mist);
}

.page button[aria-pressed="true"] { background: var(--paper-white); color: var(--ink) }

/* A printout would catch an animation partway through. */
@media print, (prefers-reduced-motion: reduce) {
  .page * { animation: none !important; transition: none !important }
}

.masthead { display: flex; align-items: center; gap: 1rem; height: 4rem; padding-inline: 1.5rem }
.masthead h1 { display: flex; align-items: center; gap: .7rem; margin: 0; font-size: 1.35rem }
.masthead > p { margin: 0; color: var(--mist); font-size: .92rem }
.masthead > button { margin-inline-start: auto }
.mark { width: 1.1em; height: 1.1em; background: linear-gradient(135deg, var(--paper-red) 50%, var(--paper-white) 50%) }

.play {
  display: grid;
  grid-template-columns: 15.5rem minmax(0, 1fr) 15.5rem;
  gap: 1.5rem;
  max-width: 100rem;
  height: calc(100dvh - 4rem);
  min-height: 34rem;
  margin-inline: auto;
  padding: 0 1.5rem 1.25rem;
}

.desk { display: grid; grid-template: minmax(0, 1fr) auto / minmax(0, 1fr); gap: .75rem; min-height: 0 }

/* The white panels beside the opened sheet, which hold what can be printed. */

.leaflet { padding: 1.4rem 1.5rem; border-radius: 18px; background: var(--paper-white); color: var(--ink) }
.leaflet header { display: flex; flex-wrap: wrap; align-items: start; gap: .75rem }
.leaflet hgroup { flex: 1 1 16rem }
.leaflet h2 { margin: 0; font: 700 1.6rem var(--font-heading) }
.leaflet header p { margin: .2rem 0 0; color: var(--faded-ink) }
.leaflet button { background: #e9e2d2 }

/* Paper, wherever it's drawn. */

.layer path { fill: none; stroke-linecap: round; stroke-linejoin: round }
.layer.red .fill { fill: var(--paper-red) }
.layer.white .fill { fill: var(--paper-white) }
.layer .shade { stroke: rgb(10 12 30 / .09); stroke-width: .14; translate: .015px .04px }
.layer .grid, .layer .edge { stroke-width: 1px; vector-effect: non-scaling-stroke }
.layer.red .grid { stroke: rgb(255 255 255 / .2) }
.layer.white .grid { stroke: rgb(60 70 110 / .15) }
.layer.red .edge { stroke: #9c2014 }
.layer.white .edge { stroke: #b3aa98 }
.cast-shadow { fill: #070b18; opacity: .3; filter: blur(.16px) }

.guide path { fill: none; stroke: var(--ink); stroke-width: 2px; stroke-linecap: round; stroke-linejoin: round }
.guide * { vector-effect: non-scaling-stroke }
.guide .halo { stroke: rgb(255 255 255 / .75); stroke-width: 4.5px }
.guide .dashes { stroke: #1560bd; stroke-dasharray: 6 5 }
.guide .dot { fill: var(--ink); stroke: white; stroke-width: 1.5px }

.picture { display: block; width: 100%; border-radius: 6px; background: var(--mat) }
.picture .shade, .picture .edge { display: none }

@media (max-width: 60rem) {
  .masthead { height: 3.25rem; padding-inline: .75rem; gap: .25rem }
  .masthead h1 { font-size: 1.1rem }
  .masthead > p { display: none }
  .play { grid-template-columns: minmax(0, 1fr); gap: .75rem; height: auto; padding-inline: .75rem }
}

@media print {
  body, .page { min-height: 0; background: none; color: var(--ink) }
  .masthead { display: none }
  .leaflet { background: none }

  /* The sheet to fold is printed alone, upright, and between equal margins. */
  :root:has(.to-fold.chosen) { page: sheet-to-fold }
  .opened:has(> .to-fold.chosen) > :not(.to-fold) { display: none }
}

@page sheet-to-fold { size: portrait; margin: 12mm }
