.tape {
  --ruler: 58px;
  display: grid;
  grid-template-columns: 112px minmax(0, 1fr);
  font-size: 0.76rem;
}

.names { padding-top: var(--ruler); border-right: 1px solid var(--border); }

.names div {
  height: var(--row-height);
  padding-left: 14px;
  line-height: var(--row-height);
  white-space: nowrap;
}

.type-name { background: var(--muted); font-weight: 600; }
.room-name { color: var(--muted-foreground); font-size: 0.82rem; }

#tape { overflow: auto hidden; scrollbar-width: thin; outline-offset: -2px; }
.year { position: relative; isolation: isolate; }

.months { display: flex; height: 24px; line-height: 24px; }
.months div { flex: none; box-shadow: -1px 0 var(--input); }

.months span {
  position: sticky;
  left: 0;
  display: inline-block;
  padding-inline: 8px;
  color: var(--muted-foreground);
}

.months b { margin-right: 4px; color: var(--foreground); font-size: 0.88rem; }

.days { position: absolute; inset: 24px 0 0; display: flex; }

.day {
  position: relative;
  flex: none;
  width: var(--night-width);
  border-right: 1px solid color-mix(in srgb, var(--border) 55%, transparent);
  line-height: 15px;
  text-align: center;
}

.day small { display: block; color: var(--muted-foreground); font-size: 0.66rem; }
.weekend { background: light-dark(#b4bddf22, #b4bddf0d); }

/* A night that's filtered out is veiled, along with whatever is on it. */
.day.left-out::after {
  content: "";
  position: absolute;
  z-index: 2;
  inset: 0 -1px 0 0;
  background: color-mix(in srgb, var(--panel) 72%, transparent);
  pointer-events: none;
}

.rows { position: relative; margin-top: calc(var(--ruler) - 24px); }

.stripe {
  height: var(--row-height);
  border-bottom: 1px solid color-mix(in srgb, var(--border) 55%, transparent);
}

.lane { background: var(--muted); }

@media (max-width: 600px) {
  .tape { grid-template-columns: 64px minmax(0, 1fr); }
  .names div { padding-left: 8px; }
  .type-name { position: relative; z-index: 1; }
}
