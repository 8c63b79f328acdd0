header { display: flex; flex-wrap: wrap; gap: 8px 12px; align-items: center; padding-block: 16px; }
header > :global(svg) { width: 30px; height: 30px; color: #fff3d6; }
hgroup { flex: 1 1 240px; }
h1 { margin: 0; color: white; font-size: 1.45rem; line-height: 1.15; }
hgroup p { margin: 0; color: var(--night-muted); font-size: 0.85rem; }
.tools { display: flex; gap: 4px; align-items: center; }
