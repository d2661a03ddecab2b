.every-week, :global(hgroup) + form { margin-block-start: 1rem }
.every-week { margin-block-end: 1rem }
.week-count input { width: 6rem }

/* A refusal stays in sight with the buttons, however long the list is. */
footer { flex-wrap: wrap }
footer .alert { flex-basis: 100%; max-width: none }
