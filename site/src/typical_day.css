.typical > p { margin: .15rem 0 .6rem }

.names { display: grid; grid-auto-rows: 2.4rem; align-content: start; gap: .25rem; padding-top: 1.5rem; font-size: .9rem; font-weight: 600 }
.names > span { display: flex; align-items: center; gap: .35rem }

/* With no gap between them, the columns are the board's hours. Fifteen fit a window of 1400 pixels. */
.arrivals { display: grid; grid-template-columns: repeat(auto-fit, minmax(3.35rem, 1fr)); row-gap: .5rem }
.arrivals > div { display: grid; grid-template: 1.25rem 2.4rem 2.4rem / minmax(0, 1fr); gap: .25rem; padding-right: .2rem }
.arrivals small { color: var(--muted-foreground) }

.arrivals input {
  width: 100%;
  min-height: 0;
  height: 100%;
  padding-inline: .3rem 0;
  border-color: color-mix(in oklab, var(--ink) 70%, var(--card));
  background: linear-gradient(to top, var(--wash) var(--fill), transparent 0);
}

input:invalid { border-color: var(--destructive); outline: 2px solid var(--destructive) }

.settings { display: flex; flex-wrap: wrap; gap: 1rem 1.5rem; margin-top: 1.25rem }
fieldset { display: flex; flex-flow: row wrap; gap: .6rem; margin: 0; padding: 0; border: 0 }
legend { margin-bottom: .3rem; padding: 0; font-weight: 600 }
label { flex: none; margin: 0; color: var(--muted-foreground); font-size: .9rem; font-weight: 400 }
label > * { color: var(--foreground) }
label input { width: 100%; min-width: 5.25rem; max-width: 6.5rem }
