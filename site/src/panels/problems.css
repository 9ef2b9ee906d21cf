.problem {
  --rights-fill: var(--trouble-soft);
  display: grid;
  gap: 7px;
  padding: 11px 12px 6px;
  border: 1px solid var(--border);
  border-radius: 10px;
  background: var(--card);

  /* A tangled work can have hundreds of these, so only those in view are laid out. */
  content-visibility: auto;
  contain-intrinsic-height: auto 200px;
}

.problem:hover, .problem:focus-within { border-color: var(--trouble-mark); }
.problem h3 { display: flex; align-items: center; gap: 6px; margin: 0; color: var(--trouble-ink); font-size: 16px; }
.problem p { margin: 0; font-size: 13px; line-height: 1.4; }

.terms { display: grid; grid-template-columns: 112px 1fr; align-items: center; gap: 0 8px; }
.terms > :nth-child(odd) { display: block; overflow: hidden; font-size: 12px; text-align: start; text-overflow: ellipsis; white-space: nowrap; }
