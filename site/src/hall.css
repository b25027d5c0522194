header { display: flex; align-items: center; justify-content: space-between; margin-bottom: .5rem }

.floor { display: block; width: 100%; max-width: 30rem; margin-inline: auto; border-radius: 8px; background: var(--paper) }
text { fill: var(--foreground); font-size: 9px }

.booth text { text-anchor: middle }
.booth .numeral { font: 700 13px var(--font-heading); font-variant-numeric: lining-nums }
.window { fill: var(--wash); stroke: var(--ink); stroke-opacity: .5 }
.helping { fill: var(--wash) }
.desk { fill: light-dark(#8a6a4b, #6f563e) }
.clerk { fill: light-dark(var(--cover), var(--gold)) }
.cup { fill: none; stroke: var(--muted-foreground); stroke-width: 1.5; stroke-linecap: round }

.heading rect { fill: var(--card) }
.heading text { font-size: 11px; font-weight: 600 }
.heading .so-far { fill: var(--muted-foreground); font-weight: 400; text-anchor: end }
.person { fill: var(--ink) }

.controls { display: flex; align-items: center; gap: .75rem; margin-top: .6rem }
.controls button { width: 6rem }
.controls input { flex: 1; min-width: 0 }

@media (prefers-reduced-motion: no-preference) {
  .person { transition: translate .3s ease-out }
}
