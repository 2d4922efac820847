.line-fields { display: grid; grid-template-columns: minmax(0, 1fr) 5rem auto; align-items: center; gap: 0.35rem 0.5rem }
.line-fields > span { font-weight: 500 }
.line-fields input { min-width: 0 }
.ink, .add { grid-column-start: 1 }
.add { justify-self: start }
.offer { display: flex; flex-wrap: wrap; justify-content: space-between; gap: 0 0.75rem }
.offer:empty { display: none }
