/* A long name wraps, so that the list fits on a phone. */
.team-name :global(.team) { white-space: normal; overflow-wrap: anywhere }

/* The fields keep their place as the list below them grows and shrinks. */
:global(dialog.closure) { margin-block-start: 1rem }
