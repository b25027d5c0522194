.actions { display: flex; gap: .15rem }
.actions :global(button.ghost) { color: inherit }
.actions :global(button.ghost:hover) { background: #ffffff22 }

.toolbar { display: flex; flex-wrap: wrap; justify-content: space-between; gap: .4rem }
.tools { display: flex; flex-wrap: wrap; gap: .35rem }

.tools button[aria-pressed="true"] {
  border-color: var(--ink);
  background: var(--wash);
  box-shadow: 0 0 0 1px var(--ink);
  color: var(--foreground);
}

.hint { margin: .45rem 0 .55rem; color: var(--muted-foreground); font-size: .9rem }

@media (width < 640px) {
  .word { position: absolute; overflow: hidden; width: 1px; height: 1px; clip-path: inset(50%) }
  .tools { display: grid; flex: 1 0 100%; grid-template-columns: repeat(3, auto) }
  .tools button { padding-inline: .4rem }
}
