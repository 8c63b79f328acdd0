.headline {
  display: grid;
  grid-template-columns: 1.15fr repeat(3, 1fr);
  gap: 14px;
}

.total { align-self: center; padding-right: 12px; }

.amount {
  margin: 0;
  font: 600 3.6rem/1 var(--font-heading);
  color: #fff3d6;
  letter-spacing: -0.02em;
}

.extent {
  margin: 8px 0 0;
  text-wrap: balance;
  color: var(--night-muted);
  font-size: 1rem;
  line-height: 1.4;
}

.extent span { white-space: nowrap; }

.cause {
  display: grid;
  grid-template-columns: 1fr;
  gap: 6px;
  align-content: start;
  padding: 12px 14px;
  border: 1px solid #ffffff1f;
  border-radius: 12px;
  background: #ffffff0d;
  color: white;
  text-align: start;
  transition: background 0.15s, opacity 0.15s;
}

.cause:hover { background: #ffffff1c; }
.cause[aria-pressed="true"] { border-color: var(--cause); box-shadow: 0 0 0 1px var(--cause); }
.left-out { opacity: 0.55; }
.name { display: flex; gap: 7px; align-items: center; font-weight: 600; color: var(--cause); }
.figures { display: flex; gap: 8px; align-items: baseline; }
.figures strong { font: 600 1.6rem/1.1 var(--font-heading); }

.figures small, .meaning {
  color: var(--night-muted);
  font-size: 0.8rem;
  line-height: 1.35;
  text-wrap: pretty;
}

.share { height: 4px; border-radius: 2px; background: #ffffff1f; }

.share span {
  display: block;
  height: 100%;
  border-radius: 2px;
  background: var(--cause);
  transition: width 0.3s;
}

@media (max-width: 900px) {
  .headline { grid-template-columns: repeat(3, 1fr); }
  .total { grid-column: 1 / -1; }
}

@media (max-width: 600px) {
  .headline { grid-template-columns: 1fr; gap: 8px; }
  .amount { font-size: 2.8rem; }
  .cause { grid-template-columns: 1fr auto; align-items: center; }
  .share, .meaning { grid-column: 1 / -1; }
  .figures strong { font-size: 1.2rem; }
}
