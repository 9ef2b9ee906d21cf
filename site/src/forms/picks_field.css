.field { display: grid; grid-template-columns: minmax(0, 1fr) auto; align-content: start; gap: 4px; }
.field > :global(.multi-select) { grid-column: 1 / -1; }
.field > .link { font-size: 12px; }
.field :global(.multi-select input) { flex-basis: 1rem; width: 1rem; min-width: 1rem; }
