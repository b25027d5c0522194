.hours {
  position: relative;
  height: 1.4rem;
  color: var(--muted-foreground);
  font-size: .8rem;
  font-variant-numeric: tabular-nums;
}

.hours > span { position: absolute; translate: -50% }
.hours > span:last-child { translate: -75% }

.overlay { position: absolute; inset: 1.4rem 0 0 var(--label-width); pointer-events: none }
.door { position: absolute; inset-block: 0; border-left: 2px dotted var(--primary-text); translate: -1px }

.playhead { position: absolute; inset-block: 0; border-left: 1px solid color-mix(in oklab, var(--foreground) 45%, transparent) }
.playhead::before { position: absolute; top: -3px; left: -5.5px; border: 5px solid transparent; border-top-color: var(--foreground); content: "" }

/* The label has a strip to itself between the lanes and the queue, and takes the side that has room. */
.door span {
  position: absolute;
  top: 16.8rem;
  right: .3rem;
  color: var(--primary-text);
  font-size: .8rem;
  font-weight: 600;
  white-space: nowrap;
}

.door.early span { right: auto; left: .3rem }

@media (width < 640px) {
  .door span { display: none }
}

@media (width < 800px) {
  .minutes { display: none }
}
