.track, .years { position: relative; height: 18px; }
.track i, .years span { position: absolute; }
.years span { padding-left: 4px; color: var(--muted-foreground); font-size: 11px; font-weight: 400; }
.year-line { inset-block: 0; border-left: 1px solid var(--border); }
.today { inset-block: 0; border-left: 1.5px dotted var(--foreground); }

.written, .term, .mark { inset-block: 4px; min-width: 3px; border-radius: 3px; }
.written { border: 1px dashed var(--input); }
.term { background: color-mix(in oklab, var(--input) 55%, var(--background)); }
.term.exclusive { background: var(--ring); }

.mark {
  inset-block: 2px;
  background: repeating-linear-gradient(135deg, var(--trouble-mark) 0 3px, var(--trouble-soft) 3px 5px);
  box-shadow: inset 0 0 0 1px var(--trouble-mark);
}
