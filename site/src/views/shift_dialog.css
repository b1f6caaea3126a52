.fields { display: grid; grid-template-columns: repeat(2, minmax(0, 1fr)); gap: 0.75rem }
.letter { text-transform: uppercase }
.mark { display: grid; gap: 0.15rem }
