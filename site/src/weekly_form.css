.every-week, :global(hgroup) + form { margin-block-start: 1rem }
.every-week { margin-block-end: 1rem }
.week-count input { width: 6rem }
