.line-fields { display: grid; grid-template-columns: minmax(0, 1fr) 5rem auto; align-items: center; gap: 0.35rem 0.5rem }
.line-fields > span { font-weight: 500 }
.line-fields input { min-width: 0 }
.ink, .add { grid-column-start: 1 }
.add { justify-self: start }
