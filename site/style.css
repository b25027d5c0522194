@import "stet/look";

/* The colors are those of a passport: a burgundy cover, gold lettering and cream pages. */
@palette { color: #7a1f3d; gray: warm }

:root {
  --font-size: 14px;
  --font-heading: "Iowan Old Style", "Palatino Linotype", Palatino, Georgia, "Liberation Serif", serif;
  --cover: light-dark(#5f172f, #3d0f1f);
  --gold: #e9c87d;
  --paper: light-dark(#f6f1e7, #171413);
  --rule: light-dark(#00000014, #ffffff17);
  --hatch: repeating-linear-gradient(135deg, var(--rule) 0 4px, transparent 4px 8px);

  /* Every row of the board has a label of this width, so that they all share one time axis. */
  --label-width: 6.5rem;
}

html, body { background: var(--paper) }

/* Each line has one color wherever it's drawn: `--ink` for marks and `--wash` for areas. */
[data-duty] { --wash: color-mix(in oklab, var(--ink) 24%, var(--card)) }
[data-duty="appointments"] { --ink: light-dark(#3b5bb5, #8ca6f2) }
[data-duty="walk_ins"] { --ink: light-dark(#d9741a, #f2a254) }
[data-duty="collections"] { --ink: light-dark(#138a7a, #52c7b4) }
[data-duty="rest"] { --ink: light-dark(#7d756c, #a39b92) }
[data-duty="closed"] { --ink: var(--input); --wash: transparent }

.swatch { display: inline-block; flex: none; width: .75rem; height: .75rem; border-radius: 3px; background: var(--ink) }

.panel {
  min-width: 0;
  padding: 1rem 1.15rem;
  border: 1px solid var(--border);
  border-radius: 10px;
  background: var(--card);
}

.panel h2 { margin: 0; font: 600 1.35rem/1.2 var(--font-heading); font-variant-numeric: lining-nums tabular-nums }

.band {
  display: grid;
  grid-template-columns: var(--label-width) minmax(0, 1fr);
}

.band-label {
  align-self: center;
  padding-right: .5rem;
  font: 600 .9rem/1.2 var(--font-sans);
}

/* A track spans the opening hours, and has a line at each of them. */
.track {
  position: relative;
  border-right: 1px solid var(--rule);
  background: linear-gradient(90deg, var(--rule) 1px, transparent 0) 0 0 / calc(100% / var(--hours)) 100%;
}

@media (width < 640px) {
  :root { --label-width: 1.75rem }
  .panel { padding: .85rem .7rem }
}

@media print {
  :root { color-scheme: light !important }
  html, body { background: none }
  .app > :not(main), .summary, .panel:not(.publish), dialog, .toasts { display: none !important }
  main, .column { display: block !important }
}
