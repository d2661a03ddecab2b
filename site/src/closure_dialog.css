/* A refusal stays in sight with the buttons, however long the list is. */
footer { flex-wrap: wrap }
footer .alert { flex-basis: 100%; max-width: none }

/* A long name wraps, so that the list fits on a phone. */
.team-name :global(.team) { white-space: normal; overflow-wrap: anywhere }

/* The fields keep their place as the list below them grows and shrinks. */
:global(dialog.closure) { margin-block-start: 1rem }
