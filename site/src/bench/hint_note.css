.picture { display: inline; border-radius: 4px; outline-offset: 0; vertical-align: baseline; cursor: pointer }

/* The words have a line to themselves, and the buttons share the next. */
.hint { display: flex; flex-wrap: wrap }
.hint > p { flex-basis: 100% }
