.tile.open { height: 100%; border-style: solid; background: var(--card) }
.tile.open:hover { border-color: var(--primary) }
.tile.best { border-color: var(--success); box-shadow: 0 0 0 1px var(--success) }
.figures { display: grid; gap: .1rem; font-size: .8rem }
:is(.figures, :global(.outcome)) > :not(.badge) { display: flex; align-items: start; gap: .35rem }
:is(.figures, :global(.outcome)) :global(svg) { flex: none; width: .9rem; height: 1lh }
.figures .badge { position: absolute; inset: .45rem .45rem auto auto }
.tile.own { border-color: var(--team) }
.actions { display: flex; flex-wrap: wrap; gap: .3rem; margin-top: .2rem }
.own button { padding-inline: .45rem; background: var(--card) }
.tile.taken { border-color: transparent; color: var(--muted-foreground); background: var(--muted) }
.tile.taken time { font-weight: 400 }
