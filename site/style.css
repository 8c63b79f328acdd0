@import "stet/look";

@palette { color: #3d4fb8; gray: warm }

:root {
  --font-heading: "Iowan Old Style", "Palatino Linotype", Palatino, Georgia, "Liberation Serif", serif;
  --night: #161d3a;
  --night-muted: #b4bddf;
  --paper: light-dark(#f6f3ec, #11131c);
  --panel: light-dark(#fff, #1b1e2b);
  --sold: light-dark(#d8def2, #343d63);
  --sold-ink: light-dark(#2c3663, #d5dcf7);
  --closed: repeating-linear-gradient(135deg, #8884 0 2px, #8881 2px 6px);
  --minimum: #f4b63f;
  --source: #f77f9f;
  --assignment: #3cc7b4;
}

/* A cause has the same color wherever it's drawn. */
[data-cause="minimum"] { --cause: var(--minimum); }
[data-cause="source"] { --cause: var(--source); }
[data-cause="assignment"] { --cause: var(--assignment); }

body { background: var(--paper); }

.page-width { box-sizing: border-box; max-width: 1440px; margin-inline: auto; padding-inline: 24px; }

main.page-width { display: grid; grid-template-columns: minmax(0, 1fr); gap: 10px; padding-block: 14px 32px; }

.night {
  color-scheme: dark;
  padding-bottom: 20px;
  background: radial-gradient(900px 300px at 8% 0, #2f3c78, transparent), var(--night);
  color: white;
}

.masthead { display: flex; flex-wrap: wrap; gap: 12px; align-items: center; padding-block: 16px; }
.masthead > svg { width: 30px; height: 30px; color: #fff3d6; }
.masthead hgroup { flex: 1 1 240px; }
.masthead h1 { margin: 0; font-size: 1.45rem; line-height: 1.15; }
.masthead hgroup p { margin: 0; color: var(--night-muted); font-size: 0.85rem; }

.panel { min-width: 0; border: 1px solid var(--border); border-radius: 12px; background: var(--panel); }

@media (max-width: 600px) { .page-width { padding-inline: 12px; } }

@media (prefers-reduced-motion: reduce) {
  * { transition: none !important; animation: none !important; scroll-behavior: auto !important; }
}
