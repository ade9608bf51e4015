.tip { display: block }

/* A line that wraps hangs, so that each dish's name stands out. */
.indented { padding-inline-start: 1.5rem; text-indent: -.75rem }
