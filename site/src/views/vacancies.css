.vacancies {
  display: flex;
  gap: 4px;
  margin: 2px 0;
  padding: 0;
  overflow-x: auto;
  list-style: none;
}

li {
  display: grid;
  flex: none;
  width: 70px;
  margin: 0;
  padding: 6px 0;
  border-radius: 8px;
  background: var(--muted);
  font-size: 0.85rem;
  text-align: center;
}

small, p { color: var(--muted-foreground); }
b { font-weight: 600; }
.none-left { background: var(--destructive-soft); color: var(--destructive); }
p { margin: 0; font-size: 0.85rem; }
