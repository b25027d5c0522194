.app { --gutter: .85rem; --margin: max(1.25rem, (100% - 104rem) / 2) }

.cover {
  display: flex;
  align-items: center;
  gap: .75rem;
  padding: .55rem var(--margin);
  background: var(--cover);
  color: #f8eedb;
}

.cover img { width: 2.25rem }
.cover hgroup { display: flex; flex: 1; align-items: baseline; gap: 1rem }
.cover h1 { color: var(--gold); font-size: 1.5rem }
.cover p { margin: 0; color: inherit; opacity: .85 }

.unreadable { margin: var(--gutter) var(--margin) 0; max-width: none }

main {
  display: grid;
  grid-template-columns: minmax(0, 1fr) 23rem;
  grid-template-rows: auto auto 1fr;
  align-items: start;
  gap: var(--gutter);
  padding: var(--gutter) var(--margin) 2rem;
}

.column { display: grid; grid-template-columns: minmax(0, 1fr); gap: var(--gutter) }
.beside { grid-row: span 2 }
.timeline { position: relative }
.footnote { margin: .6rem 0 0 var(--label-width); max-width: none; color: var(--muted-foreground); font-size: .8rem }

@media (width < 1150px) {
  main { grid-template-columns: minmax(0, 1fr) }
  .beside { grid-row: auto }
}

@media (720px <= width < 1150px) {
  .beside { grid-template-columns: 1fr 1fr }
  .beside > :global(.publish) { grid-area: 1 / 2 / span 2 }
}

@media (width < 900px) {
  .cover p { display: none }
}

@media (width < 640px) {
  .app { --gutter: .6rem; --margin: .6rem }
  .cover h1 { font-size: 1.1rem }
}
