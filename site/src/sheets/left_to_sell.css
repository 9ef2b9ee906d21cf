.overview { display: grid; grid-template-columns: minmax(0, 2fr) minmax(0, 3fr); gap: 16px 28px; max-width: 1000px; }
.overview .stack { --gap: 8px; }
.controls { display: grid; grid-template-columns: repeat(2, minmax(0, 1fr)); place-content: start; align-items: end; gap: 12px; }
.controls .whole { grid-column: 1 / -1; margin: 0; }

@container (width < 720px) {
  .overview { grid-template-columns: minmax(0, 1fr); }
}
