.chart { margin-top: .6rem }
.chart .band-label h2 { font: inherit }
.band-label small { display: block; margin-top: .15rem; color: var(--muted-foreground); font-size: .75rem; font-weight: 400 }

.key::before {
  display: block;
  width: 1.5rem;
  margin: .6rem 0 .25rem;
  border-top: 1.5px dashed var(--foreground);
  content: "";
}

.track { border-bottom: 1px solid var(--input) }
.queue { height: 9.5rem; cursor: pointer }
.queue svg { position: absolute; inset: 0; width: 100%; height: 100% }
.queue path { fill: color-mix(in oklab, var(--ink) 80%, var(--card)) }

.queue .earlier {
  fill: none;
  stroke: var(--foreground);
  stroke-dasharray: 3 2;
  stroke-opacity: .6;
  vector-effect: non-scaling-stroke;
}

.level {
  position: absolute;
  inset-inline: 0;
  height: 0;
  padding-left: .25rem;
  border-top: 1px solid var(--rule);
  color: var(--muted-foreground);
  font-size: .75rem;
}

.peak {
  z-index: 1;
  position: absolute;
  left: clamp(5.5rem, var(--at), 100% - 4.5rem);
  margin-bottom: .15rem;
  padding-inline: .3rem;
  border-radius: 4px;
  background: color-mix(in oklab, var(--card) 80%, transparent);
  font-size: .85rem;
  font-weight: 600;
  white-space: nowrap;
  translate: -50%;
}

.waits { display: flex; height: 6.5rem }
.hour { display: flex; flex: 1; align-items: end; justify-content: center; gap: 3%; container-type: inline-size }

.bar {
  position: relative;
  width: min(24%, 1.6rem);
  min-height: 2px;
  border-radius: 3px 3px 0 0;
  background: var(--ink);
}

.bar.unused { visibility: hidden }

.bar b {
  position: absolute;
  bottom: 100%;
  left: 50%;
  color: var(--muted-foreground);
  font-size: .78rem;
  font-weight: 400;
  translate: -50%;
}

.worst b { color: var(--foreground); font-weight: 700 }

/* A narrow hour has room for only one number. */
@container (width < 5rem) {
  .bar:not(.worst) b, .worst ~ .worst b { display: none }
}

@media (prefers-reduced-motion: no-preference) {
  .bar { transition: height .15s }
}

/* This leaves room for the door's label, which a phone doesn't show. */
@media (width >= 640px) {
  .under-door { margin-top: 1.45rem }
}

@media (width < 640px) {
  .chart > .band-label { display: flex; grid-column: 2; align-items: baseline; gap: .5rem; margin-bottom: .3rem }
  .chart > .track { grid-column: 2 }
  .key::before { display: inline-block; margin: 0 .3rem .2rem 0 }
}
