/* A finger draws along a lane, and still scrolls the page up and down. */
.lane { height: 3.35rem; cursor: crosshair; touch-action: pan-y; user-select: none }
.band { outline: none }
.moving { cursor: default }
.moving .block { cursor: grab }

/* The ends of a block, which resize it. */
.moving .block::before,
.moving .block::after {
  position: absolute;
  inset-block: 0;
  width: min(8px, 25%);
  content: "";
  cursor: ew-resize;
}

.moving .block::before { left: 0 }
.moving .block::after { right: 0 }
.moving .block:hover::before, .moving .block:hover::after { background: var(--ink); opacity: .5 }

.block {
  position: absolute;
  top: .2rem;
  display: flex;
  flex-direction: column;
  align-items: start;
  justify-content: center;
  gap: 0;
  height: 2.4rem;
  min-height: 0;
  padding: 0;
  cursor: inherit;
  overflow: hidden;
  container-type: inline-size;
  border-radius: 5px;
  background: var(--wash);
  box-shadow: inset 0 0 0 1px color-mix(in oklab, var(--ink) 60%, transparent), 0 0 0 1px var(--card);
  font-size: .85rem;
  line-height: 1.2;
  white-space: nowrap;
}

.block:focus-visible { z-index: 1 }
.block > * { max-width: 100%; padding-inline: .5rem .1rem; overflow: hidden; text-overflow: ellipsis }
.block b { font-weight: 600 }
.block span { font-size: .75rem; font-variant-numeric: tabular-nums }
.block[data-duty="rest"] { background: var(--hatch), var(--muted) }
.times { opacity: .75 }
.delay { color: var(--primary-text); font-weight: 600 }
.second { font-weight: 600 }

/* A band in the second line's color, which fits a block of any width. */
.block .mark { position: absolute; inset: 0 0 auto; height: 4px; padding: 0; background: var(--ink) }

@container (width < 13rem) { .with-second .times { display: none } }
@container (width < 5rem) { .block :is(.times, .second) { display: none } }
@container (width < 4.2rem) { .block .delay { display: none } }
@container (width < 3rem) { .block b { display: none } }

.played { position: absolute; inset: auto 0 .2rem; height: .4rem }

.played i {
  position: absolute;
  height: 100%;
  background: linear-gradient(to left, transparent min(1px, 20%), var(--ink) 0);
}

.played i[data-duty="rest"] { opacity: .4 }

.suggested {
  position: absolute;
  top: 0;
  height: 2.8rem;
  border: 2px dashed var(--ink);
  border-radius: 6px;
  background: color-mix(in oklab, var(--ink) 30%, transparent);
  pointer-events: none;
}
