h2, p { margin: 0; }
h2 { font-size: 19px; }
h2 .link { font: inherit; text-decoration-color: var(--border); color: inherit; }
.actions { gap: 6px; }
