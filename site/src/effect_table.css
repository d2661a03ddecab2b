.two-lines { display: grid }
.two-lines small { white-space: normal; color: var(--muted-foreground) }
.day-line { width: 10rem; max-width: 100%; height: 1rem; border-radius: 4px; background: var(--muted) }
.day-line rect { fill: color-mix(in srgb, var(--muted-foreground) 60%, var(--muted)); stroke: var(--card); vector-effect: non-scaling-stroke }
.day-line .chosen { fill: var(--primary) }
.starts { max-width: 14rem; font-size: .8rem; white-space: normal; color: var(--muted-foreground) }
.starts time { white-space: nowrap }
.starts .chosen { font-weight: 600; color: var(--primary-text) }
