/* A row's link covers the whole row, and its box has to be above that. */
input { position: relative; z-index: 1; }

.left-out-list {
  display: flex;
  flex: none;
  flex-flow: row wrap;
  gap: 4px 14px;
  max-height: 6rem;
  margin: 8px 0 0;
  padding: 2px 14px;
  overflow-y: auto;
  border: 0;
}

legend { margin: 0; padding: 0; }
legend, label { font-size: 0.85rem; }
label { gap: 6px; margin: 0; }
small { color: var(--muted-foreground); }
