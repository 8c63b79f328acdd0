.overview {
  position: relative;
  margin: 0 14px 6px;
  border-radius: 8px;
  background: var(--night);
  overflow: hidden;
}

svg {
  display: block;
  width: 100%;
  height: 45px;
  margin-top: 6px;
  cursor: ew-resize;
  touch-action: pan-y;
  user-select: none;
}

.sold { fill: #333f78; }
.light { fill: var(--cause); }

.frame {
  position: absolute;
  inset-block: 0;
  border: 2px solid #fff3d6;
  border-radius: 8px;
  background: #ffffff14;
  pointer-events: none;
}

nav { display: flex; gap: 0; }

nav button {
  flex-basis: 0;
  justify-content: center;
  min-width: 0;
  min-height: 24px;
  padding: 0;
  color: var(--night-muted);
  font-size: 0.72rem;
  text-align: center;
  outline-offset: -2px;
}

nav button:hover { background: #ffffff1c; color: white; }
