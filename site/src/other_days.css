.verdict { margin: .35rem 0 .7rem; max-width: none }
.key { margin: .6rem 0 0; max-width: none; color: var(--muted-foreground); font-size: .85rem }

.days { display: grid; grid-template-columns: repeat(10, minmax(0, 1fr)); gap: .3rem; min-height: 5.9rem }
[aria-busy="true"] :is(.days, .verdict) { opacity: .5; transition: opacity .2s .2s }

.days button {
  flex-direction: column;
  gap: 0;
  height: 2.8rem;
  padding: 0;
  background: var(--success-soft);
  color: var(--foreground);
  line-height: 1.2;
}

/* The notice's last admission would leave walk-ins waiting on these days. */
.days button.overrun { background: var(--destructive-soft); color: var(--destructive) }
.days button[aria-pressed="true"] { box-shadow: 0 0 0 2px var(--foreground) }

@media (width < 640px) {
  .days { grid-template-columns: repeat(5, minmax(0, 1fr)); min-height: 12.1rem }
}
