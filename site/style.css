@import "stet/look";

@palette { color: #3d4fb8 }

:root {
  --font-heading: "Iowan Old Style", "Palatino Linotype", Palatino, Georgia, "Liberation Serif", serif;
  --night: #161d3a;
  --night-muted: #b4bddf;
  --paper: light-dark(#f6f3ec, #11131c);
  --panel: var(--background);
  --background: light-dark(#fff, #1b1e2b);
  --muted: light-dark(#f3f4f9, #24283a);
  --sold: light-dark(#d8def2, #343d63);
  --sold-ink: light-dark(#2c3663, #d5dcf7);
  --closed: repeating-linear-gradient(135deg, #8884 0 2px, #8881 2px 6px);
  --move: light-dark(#6d2fd0, #c3a2ff);
  --minimum: #f4b63f;
  --source: #f77f9f;
  --assignment: #3cc7b4;
}

/* A cause has the same color wherever it's drawn. */
[data-cause="minimum"] { --cause: var(--minimum); }
[data-cause="source"] { --cause: var(--source); }
[data-cause="assignment"] { --cause: var(--assignment); }

html, body { background: var(--paper); }

.page-width {
  box-sizing: border-box;
  max-width: 1440px;
  margin-inline: auto;
  padding-inline: 24px;
}

main.page-width {
  display: grid;
  grid-template-columns: minmax(0, 1fr);
  gap: 10px;
  padding-block: 14px 32px;
}

.night {
  color-scheme: dark;
  padding-bottom: 20px;
  background: radial-gradient(900px 300px at 8% 0, #2f3c78, transparent), var(--night);
  color: white;
}

.panel {
  min-width: 0;
  border: 1px solid var(--border);
  border-radius: 12px;
  background: var(--panel);
}

.controls { display: flex; flex-wrap: wrap; gap: 6px 24px; justify-content: space-between; }

.workbench { display: grid; grid-template: auto 1fr / minmax(0, 1fr) 400px; gap: 14px; }

/* The lists take their height from the column beside them, and scroll within it. */
.lists {
  display: flex;
  flex-direction: column;
  grid-area: 1 / 2 / 3;
  contain: size;
  overflow: hidden;
}

.lists [role="tablist"] { flex: none; flex-wrap: wrap; gap: 0 16px; padding: 4px 14px 0; }

.lists [role="tabpanel"] {
  display: flex;
  flex: 1;
  flex-direction: column;
  min-height: 0;
  margin: 0;
  padding: 0;
}

.hint { margin: 0; padding: 8px 14px 2px; color: var(--muted-foreground); font-size: 0.78rem; }

.cause-badge {
  background: color-mix(in srgb, var(--cause) 32%, transparent);
  color: var(--foreground);
}

.list-table { flex: 1; min-height: 0; border: 0; border-radius: 0; font-size: 0.85rem; }
.list-table :is(td, th) { padding-inline: 7px; }
.list-table :is(td, th):first-child { padding-left: 14px; }
.list-table .badge { margin: 0; }

.list-table .row-link {
  display: grid;
  grid-template-columns: minmax(0, 1fr);
  width: 100%;
  gap: 0;
  padding: 0;
  line-height: 1.3;
  text-align: start;
  white-space: nowrap;
}

.list-table .row-link span { overflow: hidden; text-overflow: ellipsis; }
.list-table .step { vertical-align: text-bottom; }
.list-table .row-link small { color: var(--muted-foreground); font-weight: 400; }

/* The number of a move, which is the same in the list and on the calendar. */
.step {
  flex: none;
  display: inline-block;
  box-sizing: border-box;
  min-width: 16px;
  padding-inline: 2px;
  border-radius: 8px;
  background: var(--move);
  color: var(--panel);
  font-size: 0.68rem;
  font-weight: 700;
  line-height: 16px;
  text-align: center;
}

/* The notice of a failed save is at the foot of the window too, and would cover a toast. */
.toasts.above-notice { --toasts-inset: auto 1rem 5.5rem auto; }

@media (max-width: 1000px) {
  .workbench { grid-template: none / minmax(0, 1fr); }
  .lists { grid-area: auto; height: 520px; }
}

@media (max-width: 600px) {
  .page-width { padding-inline: 12px; }
  .lists [role="tablist"] { column-gap: 10px; }
  .lists [role="tab"] { font-size: 0.8rem; }
}

@media (prefers-reduced-motion: reduce) {
  * { transition: none !important; animation: none !important; scroll-behavior: auto !important; }
}
