@import "stet/look";

@palette { color: #1f5f8b; gray: warm }

:root {
  --font-size: 14px;
  --font-heading: "Iowan Old Style", Charter, "Bitstream Charter", Georgia, serif;
  --canvas: light-dark(#faf8f3, #171614);
}

.app { display: flex; flex-direction: column; height: 100dvh; }
.app > main { flex: 1; min-height: 0; }

/* A trouble, a verdict and a role each have the same colors wherever they're shown. */
[data-trouble="clash"] {
  --trouble-ink: var(--destructive);
  --trouble-mark: var(--destructive);
  --trouble-soft: var(--destructive-soft);
}

[data-trouble="overreach"] {
  --trouble-ink: var(--warning);
  --trouble-mark: var(--warning-mark);
  --trouble-soft: var(--warning-soft);
}

[data-verdict="yes"] { --verdict-ink: var(--success); }
[data-verdict="in_part"] { --verdict-ink: var(--warning); }
[data-verdict="disputed"], [data-verdict="no"] { --verdict-ink: var(--destructive); }
.flag[data-verdict="no"] { --verdict-ink: var(--input); }

.role-creator { --role-ink: light-dark(#6b3fa0, #cbb0f2); --role-tint: light-dark(#efe7fa, #33264a); }
.role-group { --role-ink: light-dark(#1f5f8b, #9ccbf0); --role-tint: light-dark(#e0eef9, #1c3447); }
.role-title { --role-ink: light-dark(#17694f, #8fdcbf); --role-tint: light-dark(#dff3ea, #17392e); }
.role-partner { --role-ink: light-dark(#625b50, #c9c2b6); --role-tint: light-dark(#efece5, #33302b); }

/* A heading and the rights that it's about. */
.finding { display: grid; gap: 5px; }
.finding h3 { margin: 0; font-size: 13px; font-weight: 600; }

.tab-bar { flex: none; height: 44px; margin: 0; padding-inline: 12px; }
.tab-bar [role="tab"] { height: 100%; }

dialog.wide { width: 920px; max-width: calc(100vw - 1.5rem); }
.floating-panel[role="listbox"] { max-height: min(19rem, var(--available-height)); }

/* A view that takes the diagram's place, and scrolls. */
.sheet {
  display: grid;
  grid-auto-rows: max-content;
  grid-template-columns: minmax(0, 1fr);
  gap: 16px;
  height: 100%;
  padding: 16px 20px 24px;
  overflow-y: auto;
}

.sheet table { font-size: 13px; }
