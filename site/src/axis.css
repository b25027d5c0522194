.hours {
  position: relative;
  height: 1.4rem;
  color: var(--muted-foreground);
  font-size: .8rem;
  font-variant-numeric: tabular-nums;
}

.hours > span { position: absolute; translate: -50% }
.hours > span:last-child { translate: -75% }

@media (width < 800px) {
  .minutes { display: none }
}
