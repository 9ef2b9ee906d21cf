.asking { display: grid; gap: 10px; font-size: 13px; }
.sentence { display: flex; align-items: center; gap: 8px; font: 600 17px var(--font-heading); white-space: nowrap; }
.sentence :global(select) { flex: 1; min-width: 0; font: 600 14px var(--font-sans); }
.scope { display: grid; grid-template-columns: repeat(2, minmax(0, 1fr)); gap: 10px; }
.scope > :global(:first-child) { grid-column: 1 / -1; }

.verdict {
  display: flex;
  align-items: center;
  gap: 9px;
  margin: 0;
  padding: 12px 14px;
  border-radius: 10px;
  background: var(--verdict-ink);
  color: var(--background);
  font: 600 18px/1.25 var(--font-heading);
}

.blocked { --rights-fill: var(--destructive-soft); }
.clear { --rights-fill: var(--success-soft); }
.route { display: grid; gap: 2px; margin: 0; padding: 0; font-size: 13px; list-style: none; }
.route li { margin: 0; }
.alone { margin: 0; font-weight: 600; }
