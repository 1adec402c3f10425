/* The look cuts a list's lines short, which would hide a flag's note. */
.list li > div > * { white-space: normal; overflow-wrap: anywhere }
