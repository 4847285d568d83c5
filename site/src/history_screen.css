h2 a { color: inherit; text-decoration: none }
h2 a:hover { text-decoration: underline }
h2 { margin-block-end: 0.1rem }
.entries { margin-block-start: 1.25rem }
