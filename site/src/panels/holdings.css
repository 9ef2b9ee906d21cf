.chooser { flex-wrap: nowrap; gap: 4px; }
.chooser :global(select) { flex: 1; min-width: 0; font-weight: 600; }
.exclusive, .shared, .granted_back { --rights-fill: var(--selected); }
.disputed, .order_unclear { --rights-fill: var(--destructive-soft); }
