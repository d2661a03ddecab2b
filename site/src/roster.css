.roster { display: grid; grid-template-columns: repeat(auto-fill, minmax(min(15rem, 100%), 1fr)); gap: 0 2rem; padding: 0; list-style: none }
li { display: flex; align-items: center; justify-content: space-between; gap: .5rem; padding-block: .5rem; border-bottom: 1px solid var(--border) }
li div { display: grid; overflow-wrap: anywhere }
li button { flex: none; color: var(--muted-foreground) }
