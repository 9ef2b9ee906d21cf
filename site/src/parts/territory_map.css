.frame { container-type: inline-size; }
.map { display: grid; grid-template-columns: repeat(16, minmax(0, 1fr)); gap: 0.45cqi; }

.map .tile {
  display: grid;
  place-content: center;
  min-width: 0;
  min-height: 0;
  padding: 0;
  aspect-ratio: 1;
  border-radius: 16%;
  font-size: 2.5cqi;
  font-weight: 600;
  letter-spacing: -0.04em;
  line-height: 1;
  white-space: nowrap;
  transition: background-color 0.15s;
}

.tile:hover { outline: 2px solid var(--ring); }
.filter .tile[aria-pressed="true"] { outline: 2px solid var(--foreground); }

:is(.map, .key) .blank { background: var(--secondary); color: var(--muted-foreground); }
:is(.map, .key) .full { background: var(--primary); color: var(--primary-foreground); }
:is(.map, .key) .part { background: color-mix(in oklab, var(--ring) 35%, var(--background)); color: var(--foreground); }
:is(.map, .key) .disputed { background: var(--destructive-fill); color: var(--destructive-foreground); }

:is(.map, .key) .spent {
  background: repeating-linear-gradient(135deg, var(--accent) 0 3px, var(--background) 3px 5px);
  box-shadow: inset 0 0 0 1px var(--input);
  color: var(--foreground);
}

:is(.map, .key) .past {
  border: 1px dashed var(--primary);
  background: var(--background);
  color: var(--muted-foreground);
}

.key { display: flex; flex-wrap: wrap; gap: 2px 14px; margin: 0; padding: 0; list-style: none; }
.key li { display: flex; align-items: center; gap: 5px; margin: 0; color: var(--muted-foreground); font-size: 12px; }
.key i { width: 12px; height: 12px; border-radius: 3px; }
.narrowed { display: flex; flex-direction: row; align-items: center; gap: 8px; margin: 0; font-size: 13px; }
.narrowed :global(select) { flex: 0 1 14rem; min-width: 0; }
