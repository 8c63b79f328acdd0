.charts { display: grid; grid-template-columns: 4fr 6fr 3.4fr 4.4fr; gap: 14px; }
.chart { margin: 0; padding: 12px 10px 6px; }
figcaption { padding-inline: 6px; font-weight: 600; color: var(--foreground); font-size: 0.9rem; }
figcaption small { color: var(--muted-foreground); font-size: 0.74rem; font-weight: 400; }
.bars { display: flex; height: 138px; }

.bar {
  display: flex;
  flex: 1 1 0;
  flex-direction: column;
  justify-content: flex-end;
  align-items: center;
  gap: 0;
  min-width: 0;
  padding: 0;
  border-radius: 8px;
}

.bar:hover { background: var(--muted); }
.bar[aria-pressed="true"] { background: var(--selected); font-weight: 600; }
.value { margin-bottom: 3px; font-size: 0.74rem; font-variant-numeric: tabular-nums; }

.part {
  flex: none;
  width: min(62%, 42px);
  height: calc(var(--share) * 0.8px);
  background: var(--cause);
  transition: height 0.3s, opacity 0.2s;
}

.left-out .part { opacity: 0.25; }

.label {
  flex: none;
  width: 100%;
  height: 34px;
  padding: 4px 2px 0;
  border-top: 1px solid var(--border);
  color: var(--muted-foreground);
  font-size: 0.75rem;
  line-height: 1.15;
  text-align: center;
  white-space: normal;
}

.picks {
  display: flex;
  flex-wrap: wrap;
  gap: 6px;
  align-items: center;
  min-height: 30px;
  outline: none;
}

.picks p { margin: 0; color: var(--muted-foreground); font-size: 0.85rem; }
.picks button:not(.link) { border-radius: 999px; background: var(--selected); }

@media (max-width: 1100px) { .charts { grid-template-columns: 1fr 1fr; } }
@media (max-width: 700px) { .charts { grid-template-columns: 1fr; gap: 8px; } }
