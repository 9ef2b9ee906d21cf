.contracts { display: grid; gap: 8px; max-height: 36dvh; margin: -4px; padding: 4px; overflow-y: auto; }
.contracts small { display: block; color: var(--muted-foreground); }
