.summary {
  display: grid;
  grid-column: 1 / -1;
  grid-template-columns: repeat(4, minmax(0, 1fr));
  gap: var(--gutter);
  margin: 0;
}

.panel { padding-block: .7rem; container-type: inline-size }
dt { font-weight: 600; color: var(--foreground) }
dd { margin: 0; color: var(--muted-foreground); font-size: .9rem }
dt + dd { display: flex; align-items: center; gap: .5rem; white-space: nowrap }

.figure {
  color: var(--foreground);
  font: 600 2.1rem/1.2 var(--font-heading);
  font-variant-numeric: lining-nums tabular-nums;
}

#last-admission { border-color: var(--primary-text); box-shadow: inset 0 0 0 3px var(--card), inset 0 0 0 4px var(--primary-text) }
#last-admission :is(dt, .figure) { color: var(--primary-text) }

/* The lanes mustn't jump under a finger when a caption gains a line. */
@media (width < 1150px) {
  dd:last-child { min-height: 2lh; font-size: .85rem; line-height: 1.25 }
}

@media (width < 800px) {
  .summary { grid-template-columns: repeat(2, minmax(0, 1fr)) }
  .figure { font-size: 1.7rem }
  dt { font-size: .78rem }

  /* These have a row to themselves, and their badges are short enough to stay beside the figures. */
  #served, #turned-away { container-type: normal }
}

/* In a narrow card the badge goes under the figure, in a row that's there even with no badge. */
@container (width < 13.5rem) {
  dt + dd { display: grid; grid-template-rows: auto 1.6rem; place-items: start; gap: 0 }
}

/* The longest title wraps here, and the figures stay level. */
@container (width < 10.5rem) {
  dt { min-height: 2lh; line-height: 1.2; text-wrap: balance }
}
