.finding { --rights-fill: var(--trouble-soft); }
.finding h3 { color: var(--trouble-ink); font-size: 14px; }
p { margin: 0; font-size: 13px; }
