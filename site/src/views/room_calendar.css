#calendar { overflow: hidden; scroll-margin-top: 10px; }

header {
  display: flex;
  flex-wrap: wrap;
  gap: 4px 16px;
  align-items: baseline;
  justify-content: space-between;
  padding: 10px 14px 8px;
}

h2 { margin: 0; font-size: 1.15rem; }

.key {
  display: flex;
  flex-wrap: wrap;
  gap: 2px 12px;
  margin: 0;
  padding: 0;
  list-style: none;
  color: var(--muted-foreground);
  font-size: 0.76rem;
}

.key li { margin: 0; }
.key b { color: var(--foreground); font-weight: 600; }
.key :global(svg) { width: 12px; height: 12px; margin-right: 3px; }

.swatch {
  display: inline-block;
  width: 11px;
  height: 11px;
  margin-right: 4px;
  border-radius: 3px;
  vertical-align: -1px;
}

.sold { background: var(--sold); }
.closed { background: var(--closed); box-shadow: inset 0 0 0 1px var(--border); }

.stranded {
  background: conic-gradient(var(--minimum) 33%, var(--source) 0 67%, var(--assignment) 0);
}

.open { box-shadow: inset 0 0 0 1px var(--input); }
