.lines { display: grid; padding-block: 3px; }
.lines small { color: var(--muted-foreground); font-size: 12px; }
.lines strong { color: var(--primary-text); font-size: 12px; font-weight: 600; }
.lines .link { justify-self: start; text-align: start; white-space: normal; }
.lines .link[aria-current="true"] { font-weight: 600; }
.term { width: 32cqi; min-width: 200px; white-space: normal; }
.trouble { color: var(--trouble-ink); }

/* Only the first row names its years, since the rest line up under it. */
:global(tr + tr) .term > :global(.years) { display: none; }
