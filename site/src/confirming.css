/* A refusal stays in sight with the buttons, however long the list is. */
footer { flex-wrap: wrap }
footer .alert { flex-basis: 100%; max-width: none }
