#details {
  display: flex;
  flex-direction: column;
  gap: 8px;
  min-height: 216px;
  padding: 12px 16px 14px;
  outline: none;
  scroll-margin-bottom: 10px;
}

h2 { margin: 0; font: 600 1.35rem/1.2 var(--font-heading); }
p { margin: 0; }

header { display: flex; gap: 10px; align-items: center; }
header button { margin-left: auto; }
.facts { margin-top: -8px; color: var(--muted-foreground); font-size: 0.85rem; }

.invitation {
  display: grid;
  gap: 10px;
  justify-items: center;
  max-width: 33rem;
  margin: auto;
  text-align: center;
}

.moves { display: flex; flex-wrap: wrap; gap: 6px; margin: 0; padding: 0; list-style: none; }
.moves:empty { display: none; }
.moves li { margin: 0; }

.moves button {
  display: flex;
  gap: 7px;
  align-items: center;
  margin: 0;
  padding: 4px 10px 4px 6px;
  border-radius: 8px;
  background: var(--muted);
  font-size: 0.85rem;
}

.moves small, .passed-over small { color: var(--muted-foreground); }

.figures { display: flex; flex-wrap: wrap; gap: 6px 28px; margin: 0; }
.figures dt { margin: 0; color: var(--muted-foreground); font-size: 0.78rem; font-weight: 400; }
.figures dd { margin: 0; color: var(--foreground); font-size: 1.15rem; font-weight: 600; }

h3 { margin: 0 0 -4px; color: var(--muted-foreground); font: 400 0.78rem var(--font-sans); }

.passed-over {
  display: flex;
  flex-wrap: wrap;
  gap: 6px;
  max-height: 7rem;
  margin: 0;
  padding: 0;
  overflow-y: auto;
  list-style: none;
  font-size: 0.85rem;
}

.passed-over li { margin: 0; padding: 3px 10px; border-radius: 8px; background: var(--muted); }

footer { display: flex; flex-wrap: wrap; gap: 8px 12px; align-items: center; margin-top: auto; }
.effect { flex: 1; color: var(--muted-foreground); font-size: 0.85rem; white-space: nowrap; }
