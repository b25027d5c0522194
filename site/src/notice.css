header { display: flex; align-items: center; margin-bottom: .6rem }
header h2 { flex: 1 }

.sheet {
  padding: 1em .6em;
  border: 4px double var(--border);
  background: var(--paper);
  font-family: var(--font-heading);
  font-variant-numeric: lining-nums tabular-nums;
  font-size: 1.05rem;
  text-align: center;
}

h3 { font-size: 1.15em; letter-spacing: .14em; text-transform: uppercase }
h4 { margin: 0 0 .3em; font: 600 1em var(--font-heading) }
.sheet p { margin: 0; max-width: none }

.sheet .stamp {
  width: fit-content;
  margin: .8em auto 1.1em;
  padding: .25em .7em;
  border: 2px solid;
  border-radius: 6px;
  color: var(--primary-text);
  font-weight: 700;
  rotate: -2deg;
}

ul { display: grid; grid-template-columns: repeat(auto-fill, minmax(4em, 1fr)); margin: 0; padding: .1em 0 .1em .5em; border-top: 1px solid var(--rule); list-style: none }
li { margin: 0; text-align: left; white-space: nowrap }
li small { color: var(--primary-text); font-size: .75em }
.supply { margin: .6rem 0 0; color: var(--muted-foreground); font-size: .9rem }

.unkept, .too-late { margin: .4rem 0 0; font-size: .9rem }
label { margin-top: .6rem; font-size: .9rem; font-weight: 400 }
.own-time { display: flex; flex-direction: row; align-items: center; gap: .6rem }
.own-time select { width: auto }

/* Only the notice is printed, at a size to read from the street. */
@media print {
  header, .supply, .unkept, .own-time, .too-late, label { display: none }
  .publish { padding: 0; border: 0; background: none }
  .sheet { background: none; color: black; font-size: 18pt }
  .sheet .stamp, li small { color: #7a1f3d }
}
