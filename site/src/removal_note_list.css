.removals ul { display: grid; gap: .5rem; width: 100%; margin: 0; padding: 0; list-style: none }
.removals li { display: flex; align-items: baseline; justify-content: space-between; gap: .75rem }
.removals span { overflow-wrap: anywhere }
.removals button { flex: none; background: var(--card) }
