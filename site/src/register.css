.panel { display: grid; grid-template-columns: minmax(0, 1fr); gap: .75rem }
header { display: flex; align-items: center; justify-content: space-between }
p { margin: 0; max-width: none }
