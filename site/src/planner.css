.planner { display: grid; gap: 1rem }
.controls { display: flex; flex-wrap: wrap; align-items: center; justify-content: space-between; gap: .75rem 2rem }
.modes { flex-wrap: wrap; max-width: 100% }
.best-fits button { border: 1px solid var(--success); background: var(--card) }
.best-fits, .allowance, .balls { display: flex; flex-wrap: wrap; align-items: center; gap: .6rem }
.balls { gap: .25rem }
.balls span { width: 1.1rem; height: 1.1rem; border: 2px solid var(--primary); border-radius: 50% }
.balls .used { background: var(--primary) }
.planner > p { max-width: none }
