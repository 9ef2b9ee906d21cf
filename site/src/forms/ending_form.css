.effects { display: grid; gap: 12px; max-height: 50dvh; overflow-y: auto; --rights-fill: var(--warning-soft); }
.loses, .is_shut_out { --rights-fill: var(--destructive-soft); }
.keeps { --rights-fill: var(--success-soft); }
.covered { margin: 0; }

/* The list and the preview share the height, so that the buttons stay in view. */
.falling { display: grid; gap: 6px; }
.falling ul { max-height: 20dvh; margin: 0; padding-inline-start: 24px; overflow-y: auto; overflow-wrap: anywhere; font-size: 13px; list-style: none; }
.falling li { margin: 0; }
form:has(.falling) .effects { max-height: 30dvh; }
