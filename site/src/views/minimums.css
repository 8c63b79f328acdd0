.minimums {
  display: flex;
  flex-wrap: wrap;
  gap: 6px 12px;
  align-items: center;
  font-size: 0.85rem;
}

b { font-weight: 600; }

label {
  display: flex;
  gap: 6px;
  align-items: center;
  color: var(--muted-foreground);
  font-size: inherit;
  font-weight: 400;
}

select {
  width: auto;
  height: 30px;
  min-height: 0;
  padding-block: 0;
  background-color: var(--panel);
  color: var(--foreground);
  font-size: inherit;
}

@media (max-width: 600px) {
  .minimums { display: grid; grid-template-columns: 1fr 1fr; width: 100%; }
  b { grid-column: 1 / -1; }
  label { justify-content: space-between; }
}
