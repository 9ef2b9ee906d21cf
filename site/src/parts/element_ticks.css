.element-ticks { display: flex; flex-flow: row wrap; grid-column: 1 / -1; gap: 4px 16px; min-width: 0; margin: 0; padding: 0; border: 0; }
legend { margin-bottom: 4px; padding: 0; font-size: inherit; font-weight: 500; }
label { overflow-wrap: anywhere; }
