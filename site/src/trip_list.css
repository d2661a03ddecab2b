.trips, .strip { display: grid; padding: 0; list-style: none }
.trips { gap: .75rem; margin-top: .75rem }
.trip { display: grid; gap: .75rem 1.5rem; padding: 1rem; break-inside: avoid }
.over { filter: saturate(.25); background: none; box-shadow: none }
.when { display: grid; gap: .25rem; justify-items: start }
.when h2 small { font-weight: 400; color: var(--muted-foreground) }
.when p { display: flex; align-items: center; gap: .4rem; color: var(--muted-foreground) }

.strip { gap: 3px; margin: 0; container-type: inline-size; print-color-adjust: exact }
.strip > li { break-inside: avoid }
.practice { display: grid; align-content: start; padding: .5rem .75rem; border-radius: var(--radius); color: var(--team-ink); background: var(--team-tint) }
.practice :is(time, span) { font-size: .82rem }
.practice time { white-space: nowrap }
/* A word is broken only if the whole strip is too narrow for it. */
.practice > * { max-width: calc(100cqw - 1.5rem); overflow-wrap: break-word }
.gap { display: grid; place-items: center; padding: .3rem; border-radius: var(--radius); font-size: .82rem; text-align: center; color: var(--muted-foreground); background: repeating-linear-gradient(135deg, var(--muted) 0 6px, transparent 6px 12px) }

@media (min-width: 46rem) {
  .trip { grid-template-columns: 12rem minmax(0, 1fr); align-items: center }
  /* A tile grows from the width of its words to its share of the scale. Those that don't fit go on
     the next row. */
  .strip { display: flex; flex-wrap: wrap }
  .strip > li { flex-basis: 0; min-width: min-content; max-width: var(--share) }
}
