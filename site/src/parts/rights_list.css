.rights { display: grid; gap: 6px; margin: 0; padding: 0; list-style: none; }

.rights li {
  display: grid;
  margin: 0;
  padding: 6px 10px;
  border-radius: 6px;
  background: var(--rights-fill, var(--secondary));
  font-size: 13px;
  line-height: 1.4;
}

.rights strong { font-weight: 600; }
.rights small { color: var(--muted-foreground); }
.more { justify-self: start; font-size: 13px; }
.caution { margin: 0; color: var(--warning); font-size: 13px; line-height: 1.4; }
.elements { margin: 2px 0 -2px; color: var(--primary-text); font: 600 12px var(--font-sans); }
