.advice { display: flex; align-items: center; justify-content: space-between; gap: 0.5rem; min-height: 2rem }
button { flex: none }
p { margin: 0 }
