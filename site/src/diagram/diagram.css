.diagram { position: relative; height: 100%; }

#stage {
  position: absolute;
  inset: 0;
  overflow: clip;
  background: radial-gradient(var(--accent) 1.2px, transparent 1.4px) 0 0 / 22px 22px, var(--canvas);
  touch-action: none;
  user-select: none;
  outline-offset: -2px;
}

.world { position: absolute; inset: 0 auto auto 0; transform-origin: 0 0; }
.world > svg { position: absolute; width: 1px; height: 1px; max-width: none; overflow: visible; pointer-events: none; }

.hint {
  position: absolute;
  inset: 8px auto auto 12px;
  margin: 0;
  padding: 1px 8px;
  border-radius: 6px;
  background: var(--canvas);
  color: var(--muted-foreground);
  font-size: 12px;
  pointer-events: none;
}

/* camera.stet leaves room for this. */
.highlight { position: absolute; inset: 6px 12px auto auto; width: auto; max-width: 14rem; height: 28px; min-height: 0; padding-block: 0; font-size: 12px; text-overflow: ellipsis; }
