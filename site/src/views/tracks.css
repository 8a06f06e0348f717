.ruler, .filmstrip, .path { position: relative; overflow: hidden }

.ruler span {
  position: absolute;
  bottom: 0;
  padding: 0 0 1px 4px;
  border-left: 1px solid #3a4152;
  color: var(--muted-foreground);
  font-size: 10px;
  font-variant-numeric: tabular-nums;
}

.filmstrip { display: grid; place-items: center; border-radius: 4px; background: var(--well) }
.filmstrip p { margin: 0; font-size: 12px }

.clip {
  top: 0;
  bottom: 0;
  display: flex;
  overflow: hidden;
  border-right: 1px solid var(--panel);
  container-type: inline-size;
}

.clip :global(svg) { flex: 1; min-width: 0 }

/* A clip has its own label, and the card's words would be too small to read. */
.clip :global(.name-card) { display: none }

.clip span {
  position: absolute;
  inset: auto 0 0;
  overflow: hidden;
  padding: 6px 4px 0;
  background: linear-gradient(transparent, #000c);
  color: #fff;
  font-size: 10px;
  text-overflow: ellipsis;
  white-space: nowrap;
}

@container (width < 24px) { .clip span { color: transparent } }

.path { background: linear-gradient(#dfe4ee, #dfe4ee) 0 calc(100% - 3px) / 100% 3px no-repeat }

.jump {
  top: 0;
  bottom: 0;
  min-width: 3px;
  background: var(--panel);
}

.jump span {
  position: absolute;
  inset: 5px 0 3px;
  overflow: hidden;
  padding-top: 3px;
  border: 1.5px solid #8d96aa;
  border-bottom: 0;
  border-radius: 14px 14px 0 0;
  font-size: 10.5px;
  text-align: center;
  text-overflow: ellipsis;
  white-space: nowrap;
}

.jump :global(svg) { width: 10px; height: 10px; margin-right: 2px; vertical-align: -1px }
.jump:not([data-manner="button"]) span { border-style: dashed }

.warning-band {
  top: 18px;
  bottom: 0;
  min-width: 3px;
  border-top: 3px solid var(--tone);
  background: repeating-linear-gradient(
    135deg,
    color-mix(in srgb, var(--tone) 42%, transparent) 0 3px,
    color-mix(in srgb, var(--tone) 14%, transparent) 3px 7px
  );
  pointer-events: none;
}

.playhead {
  position: absolute;
  top: 2px;
  bottom: 0;
  z-index: 3;
  width: 1px;
  background: #fff;
  box-shadow: 0 0 0 1px #0006;
  pointer-events: none;
}

.playhead::before {
  content: "";
  position: absolute;
  left: -5px;
  width: 11px;
  height: 11px;
  background: #fff;
  clip-path: polygon(0 0, 100% 0, 100% 50%, 50% 100%, 0 50%);
}

@media (width < 720px) { .ruler span:nth-child(even) { color: transparent } }
