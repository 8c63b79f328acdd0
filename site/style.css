@import "stet/look";

@palette { color: #3d4fb8; gray: warm }

:root {
  --font-heading: "Iowan Old Style", "Palatino Linotype", Palatino, Georgia, "Liberation Serif", serif;
  --night: #161d3a;
  --night-muted: #b4bddf;
  --paper: light-dark(#f6f3ec, #11131c);
  --panel: light-dark(#fff, #1b1e2b);
}

/* A cause has the same color wherever it's drawn. */
[data-cause="minimum"] { --cause: #f4b63f; }
[data-cause="source"] { --cause: #f77f9f; }
[data-cause="assignment"] { --cause: #3cc7b4; }

body { background: var(--paper); }

.page-width { box-sizing: border-box; max-width: 1440px; margin-inline: auto; padding-inline: 24px; }

main.page-width { display: grid; grid-template-columns: minmax(0, 1fr); gap: 10px; padding-block: 14px 32px; }

.night {
  padding-bottom: 20px;
  background: radial-gradient(900px 300px at 8% 0, #2f3c78, transparent), var(--night);
  color: white;
}

.masthead { display: flex; flex-wrap: wrap; gap: 12px; align-items: center; padding-block: 16px; }
.masthead > svg { width: 30px; height: 30px; color: #fff3d6; }
.masthead hgroup { flex: 1 1 240px; }
.masthead h1 { margin: 0; font-size: 1.45rem; line-height: 1.15; }
.masthead hgroup p { margin: 0; color: var(--night-muted); font-size: 0.85rem; }

.panel { min-width: 0; border: 1px solid var(--border); border-radius: 12px; background: var(--panel); }

@media (max-width: 600px) { .page-width { padding-inline: 12px; } }

@media (prefers-reduced-motion: reduce) {
  * { transition: none !important; animation: none !important; scroll-behavior: auto !important; }
}
