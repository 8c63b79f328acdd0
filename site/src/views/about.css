.about { width: min(36rem, 100vw - 24px); max-width: none; }
h2 { outline: none; }
dl { display: grid; grid-template-columns: auto 1fr; gap: 8px 12px; }
dd { margin: 0; }
