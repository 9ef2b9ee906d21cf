/* The sizes of a card and a label are also in geometry.stet. */
.place { position: absolute; translate: -50% -50%; }

.party {
  display: grid;
  grid-template: auto auto / 32px minmax(0, 1fr);
  align-content: center;
  gap: 0 8px;
  width: 168px;
  height: 56px;
  padding: 0 6px 0 9px;
  border: 1px solid color-mix(in oklab, var(--role-ink) 45%, var(--card));
  border-radius: 12px;
  background: var(--card);
  box-shadow: 0 1px 2px #0001, 0 4px 12px -4px #0002;
  text-align: start;
  line-height: 1.25;
  cursor: grab;
}

.party:hover { border-color: var(--role-ink); }
.party[aria-pressed="true"] { border-color: var(--role-ink); box-shadow: 0 0 0 2px var(--role-ink); background: var(--role-tint); }
.party strong { font-family: var(--font-heading); font-size: 14px; }
.party small { max-height: 2lh; overflow: hidden; overflow-wrap: anywhere; font-size: 11.5px; color: var(--role-ink); }

.party strong, .label strong, .label > span:not(.flag, .tag) {
  overflow: hidden;
  text-overflow: ellipsis;
  white-space: nowrap;
}

.emblem {
  grid-row: span 2;
  display: grid;
  place-items: center;
  align-self: center;
  height: 32px;
  border-radius: 9px;
  background: var(--role-tint);
  color: var(--role-ink);
  font-size: 16px;
}

.party.target { border-color: var(--ring); box-shadow: 0 0 0 3px var(--ring); }

.port {
  display: grid;
  place-items: center;
  width: 22px;
  height: 22px;
  min-height: 0;
  padding: 0;
  border: 1px solid var(--input);
  border-radius: 50%;
  background: var(--card);
  color: var(--muted-foreground);
  font-size: 13px;
  cursor: crosshair;
}

.port:hover, .port:focus-visible { background: var(--primary); color: var(--primary-foreground); }

.wire { color: var(--input); transition: opacity 0.2s; }
.wire.exclusive { color: var(--ring); }
.wire[data-trouble] { color: var(--trouble-mark); }
.line { fill: none; stroke: currentColor; stroke-width: 1.5; }
.exclusive .line { stroke-width: 3.5; }
.wire.ended .line { stroke-dasharray: 6 6; }
.wire.loose { color: var(--ring); }
.loose .line { stroke-width: 2.5; stroke-dasharray: 5 5; }
.leader { stroke: currentColor; stroke-width: 1.5; stroke-dasharray: 2 3; }
.head { fill: currentColor; stroke: var(--canvas); stroke-width: 1; }

.label {
  position: relative;
  display: grid;
  grid-template-columns: minmax(0, 1fr);
  align-content: center;
  gap: 0;
  width: max-content;
  max-width: 180px;
  height: 56px;
  padding: 0 7px;
  min-width: 132px;
  border: 1px solid var(--border);
  border-radius: 5px;
  background: var(--canvas);
  color: var(--muted-foreground);
  font-size: 11.5px;
  line-height: 1.32;
  text-align: center;
}

.label:hover { border-color: var(--ring); }
.label strong { padding: 0 10px; color: var(--foreground); font-size: 12px; font-weight: 600; }
.label:has(.covers) { font-size: 11px; line-height: 1.15; }
.covers { padding: 0 10px; color: var(--primary-text); font-weight: 600; }
.label.ended { border-style: dashed; border-color: var(--input); }
.label[data-trouble] { border-color: var(--trouble-mark); background: var(--trouble-soft); }

.wire.dim { opacity: 0.22; }
.label > * { transition: opacity 0.2s; }
.label.dim:not(:hover, :focus-visible) { border-color: var(--border); background: var(--canvas); }
.label.dim:not(:hover, :focus-visible) > * { opacity: 0.4; }

.label[aria-pressed="true"] { box-shadow: 0 0 0 2px var(--trouble-mark, var(--ring)); }

.tag {
  position: absolute;
  inset: -9px auto auto -7px;
  padding: 0 5px;
  border: inherit;
  border-radius: 9px;
  background: var(--card);
  color: var(--foreground);
  font-size: 11px;
  font-weight: 600;
}

.flag {
  position: absolute;
  inset: -10px -10px auto auto;
  display: grid;
  place-items: center;
  width: 22px;
  height: 22px;
  border-radius: 50%;
  background: var(--verdict-ink, var(--trouble-ink));
  color: var(--background);
  font-size: 13px;
}

.legend {
  position: absolute;
  inset: auto auto 10px 12px;
  display: flex;
  gap: 14px;
  margin: 0;
  padding: 3px 8px;
  border-radius: 6px;
  background: var(--canvas);
  color: var(--muted-foreground);
  font-size: 12px;
  list-style: none;
  pointer-events: none;
}

.legend li { display: flex; align-items: center; gap: 5px; margin: 0; }

@media (width < 760px) {
  .legend { display: none; }
}
