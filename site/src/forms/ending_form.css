.effects { display: grid; gap: 12px; max-height: 50dvh; overflow-y: auto; --rights-fill: var(--warning-soft); }
.loses, .is_shut_out { --rights-fill: var(--destructive-soft); }
.keeps { --rights-fill: var(--success-soft); }
.covered { margin: 0; }
