.entry { display: grid; grid-template-columns: repeat(2, minmax(0, 1fr)); gap: 0.25rem 0.5rem }
.entry strong, .entry small { grid-column: span 2 }
