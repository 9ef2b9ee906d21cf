header {
  display: flex;
  align-items: center;
  gap: 6px;
  padding: 8px 12px 8px 16px;
  border-bottom: 1px solid var(--border);
}

h1 {
  display: flex;
  align-items: center;
  gap: 8px;
  margin: 0 12px 0 0;
  color: var(--primary-text);
  font-size: 1.15rem;
  white-space: nowrap;
}

select {
  flex: 0 1 auto;
  width: auto;
  min-width: 0;
  max-width: 22rem;
  font-weight: 600;
  text-overflow: ellipsis;
}

header > :global(button) { flex: none; }
.alert { margin: 0; border-radius: 0; }

@media (width < 760px) {
  header { gap: 0; padding-inline: 12px 4px; }
}
