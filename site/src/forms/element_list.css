.element-list { --gap: 12px; }
.element-list > * { margin: 0; }
li { gap: 4px; }
li > div { flex: 1; min-width: 0; overflow-wrap: anywhere; }
