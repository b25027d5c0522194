.lane { height: 3.55rem }

.block {
  position: absolute;
  top: .2rem;
  display: flex;
  flex-direction: column;
  align-items: start;
  justify-content: center;
  height: 2.4rem;
  overflow: hidden;
  container-type: inline-size;
  border-radius: 5px;
  background: var(--wash);
  box-shadow: inset 0 0 0 1px color-mix(in oklab, var(--ink) 60%, transparent), 0 0 0 1px var(--card);
  font-size: .85rem;
  line-height: 1.2;
  white-space: nowrap;
}

.block > * { max-width: 100%; padding-inline: .5rem .1rem; overflow: hidden; text-overflow: ellipsis }
.block b { font-weight: 600 }
.block span { font-size: .75rem; font-variant-numeric: tabular-nums }
.block[data-duty="rest"] { background: var(--hatch), var(--muted) }
.times { opacity: .75 }
.delay { color: var(--primary-text); font-weight: 600 }

@container (width < 5rem) { .block span { display: none } }
@container (width < 3rem) { .block b { display: none } }

.played { position: absolute; inset: auto 0 .3rem; height: .4rem }

.played i {
  position: absolute;
  height: 100%;
  background: var(--ink);
  box-shadow: inset -1px 0 var(--card);
}

.played i[data-duty="rest"] { opacity: .4 }
