.help { width: min(46rem, 100% - 1.5rem); max-width: none }
header { display: flex; align-items: center; justify-content: space-between; margin-bottom: .75rem }
h2 { margin: 0 }
ul { margin: 0; padding-left: 1.1rem }
li { margin-block: .65rem }
