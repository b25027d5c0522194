header { display: flex; align-items: center; justify-content: space-between; margin-bottom: .6rem }
.answer { min-height: 5.4rem }
p { margin: 0; max-width: none }

.proposal {
  padding: .35rem .6rem;
  border: 1.5px dashed var(--ink);
  border-radius: 5px;
  background: var(--wash);
  font-weight: 600;
}

dl { display: grid; grid-template-columns: repeat(3, auto); justify-content: space-between; gap: .4rem .5rem; margin: .5rem 0 0 }
dt { color: var(--muted-foreground); font-size: .85rem; font-weight: 400 }
dd { margin: 0; white-space: nowrap }
