.week-picker { display: flex; align-items: center; gap: .5rem }
.week-picker strong { min-width: 8rem; text-align: center; white-space: nowrap }

.week-grid { display: grid; gap: 1.25rem .5rem }
.day { display: grid; gap: .5rem; align-content: start }
.day h3 { display: flex; gap: .4rem; align-items: baseline; white-space: nowrap; padding-block: .25rem; border-bottom: 2px solid var(--border); font-size: .9rem }
.day h3 small { font-weight: 400; color: var(--muted-foreground) }
.day ul { display: grid; grid-template-columns: repeat(auto-fill, minmax(min(9rem, 100%), 1fr)); gap: .5rem; margin: 0; padding: 0; list-style: none }
.today h3 { border-color: var(--primary); color: var(--primary-text) }
.closed h3 { padding-inline-end: .5rem; font-weight: 400 }
.closed p { font-size: .85rem; color: var(--muted-foreground) }

@media (min-width: 72rem) {
  .week-grid { display: flex }
  .day { flex: 1; min-width: 0 }
  .day ul { grid-template-columns: minmax(0, 1fr) }
  .closed { flex: 0 0 auto }
}

@media print {
  .week-picker button { display: none }
}

/* The arrows stay under the finger when "This week" appears. */
@media (max-width: 40rem) {
  .week-picker { width: 100% }
  .week-picker .ghost { order: 1 }
}
