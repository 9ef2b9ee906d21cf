.effects { display: grid; gap: 12px; max-height: 50dvh; overflow-y: auto; --rights-fill: var(--warning-soft); }
.loses { --rights-fill: var(--destructive-soft); }
.keeps { --rights-fill: var(--success-soft); }
