.help { --gap: 12px; }
.help > * { margin: 0; }
.help h2 { outline: none; }
.help ul { display: grid; gap: 6px; padding-left: 18px; }
.help > button { align-self: end; justify-self: end; }
