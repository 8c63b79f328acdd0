/* It's centered on the screen, and not spaced like the rest of the dialog that it's in. */
.question { margin: auto; }
