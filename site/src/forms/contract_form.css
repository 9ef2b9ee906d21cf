/* The form has a fixed height, so that its fields stay still while the warnings come and go. */
.contract-form {
  display: grid;
  grid-template: auto minmax(0, 1fr) auto / minmax(0, 1fr);
  max-width: none;
  height: min(590px, 100dvh - 6rem);
}

.halves { display: grid; grid-template-columns: repeat(2, minmax(0, 1fr)); gap: 20px; margin: -4px; }
.fields, .aid, .check { display: grid; grid-template-columns: minmax(0, 1fr); align-content: start; gap: 12px; }
.fields, .aid { grid-auto-rows: max-content; padding: 4px; overflow-y: auto; }
.aid { gap: 8px; }
.pair { display: grid; grid-template-columns: repeat(2, minmax(0, 1fr)); align-items: start; gap: 12px; }
.check { margin-top: 6px; }
.check .alert { margin: 0; }
footer small { flex-basis: 100%; overflow-wrap: anywhere; }

@media (width < 760px) {
  .halves { display: block; overflow-y: auto; }
  .fields, .aid { overflow: visible; }
}
