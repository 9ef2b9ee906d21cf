aside { display: flex; flex-direction: column; height: 100%; outline: none; }

.body {
  display: grid;
  flex: 1;
  grid-template-columns: minmax(0, 1fr);
  grid-auto-rows: max-content;
  gap: 14px;
  padding: 14px 16px 24px;
  overflow-y: auto;
  overflow-wrap: anywhere;
}

header {
  display: flex;
  flex: none;
  align-items: center;
  justify-content: space-between;
  height: 44px;
  padding: 0 16px 0 8px;
  border-bottom: 1px solid var(--border);
}
