.block {
  position: absolute;
  display: flex;
  align-items: center;
  gap: 2px;
  height: var(--row-height);
  padding-inline: 5px;
  overflow: hidden;
  border: solid transparent;
  border-width: 2px 1px 3px;
  border-radius: 7px;
  background-clip: padding-box;
  white-space: nowrap;
  transition: top 0.6s ease-in-out;
}

.block > :global(span) { overflow: hidden; text-overflow: ellipsis; }
.block :global(svg) { flex: none; width: 11px; height: 11px; }

.stay { background-color: var(--sold); color: var(--sold-ink); }
.stay.left-out { opacity: 0.4; }
.closure { background-image: var(--closed); color: var(--muted-foreground); }

.gap { padding: 0; }

.gap button {
  display: flex;
  gap: 0;
  width: 100%;
  height: 100%;
  min-height: 0;
  padding: 0;
  border: 0;
  opacity: 1;
}

.gap:hover { filter: brightness(1.08); }
.gap.selected { z-index: 4; outline: 2px solid var(--foreground); outline-offset: -1px; }
.selected .loss.left-out { opacity: 1; }

.loss {
  display: grid;
  flex: 1;
  place-items: center;
  height: 100%;
  background: var(--cause);
  color: var(--night);
}

.loss :global(svg) { width: 13px; height: 13px; }
.loss.left-out { opacity: 0.2; }

.aside { opacity: 0.4; }

.stay.moving, .stay.holding { z-index: 4; opacity: 1; font-weight: 600; }

.moving {
  padding-left: 3px;
  background-color: light-dark(#eadfff, #45307a);
  box-shadow: inset 0 0 0 1.5px var(--move);
}

.holding {
  background-color: var(--destructive-soft);
  color: var(--destructive);
  box-shadow: inset 0 0 0 1.5px var(--destructive);
}

.wanted {
  z-index: 4;
  background-color: var(--primary);
  color: var(--primary-foreground);
  font-weight: 600;
}

.wanted :global(.step) { background: var(--primary-foreground); color: var(--primary); }
.picked { outline: 2px solid var(--foreground); outline-offset: -1px; }
