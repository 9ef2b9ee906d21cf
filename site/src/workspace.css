.workspace { container-type: inline-size; display: grid; grid-template: auto minmax(0, 1fr) / minmax(0, 1fr); height: 100%; }
header { display: flex; height: 44px; padding-right: 12px; box-shadow: inset 0 -1px var(--border); }
.shown { min-height: 0; margin: 0; padding: 0; }
.tools { flex: none; flex-wrap: nowrap; gap: 6px; }

@container (width < 640px) {
  .tools span { display: none; }
}
