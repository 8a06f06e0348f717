.lane {
  position: relative;
  isolation: isolate;
  border-radius: 4px;
  background: var(--well);
  cursor: crosshair;
}

.hint {
  position: absolute;
  inset: 0;
  color: #7b8498;
  font-size: 11px;
  display: grid;
  place-items: center;
  pointer-events: none;
}

.slot { top: 1px; bottom: 1px; min-width: 4px }

.marker {
  position: absolute;
  inset: 0;
  border-radius: 4px;
  background: var(--tone);
  box-shadow: 0 0 0 1px var(--well);
  color: #10121a;
  font-size: 11px;
  font-weight: 600;
  display: grid;
  align-items: center;
  cursor: grab;
  container-type: inline-size;
}

.marker span {
  display: block;
  overflow: hidden;
  padding-inline: 5px;
  text-align: center;
  text-overflow: ellipsis;
  white-space: nowrap;
}

@container (width < 36px) { .marker span { display: none } }
.marker[aria-pressed="true"] { box-shadow: 0 0 0 2px #fff }

/* A handle reaches outside its marker, so that even a sliver can be trimmed from both sides. */
.edge { position: absolute; top: 0; bottom: 0; width: calc(5px + min(7px, 30%)); cursor: ew-resize }
.in { left: -5px }
.out { right: -5px }

.edge::after {
  content: "";
  position: absolute;
  top: 5px;
  bottom: 5px;
  width: 2px;
  border-radius: 1px;
  background: #0005;
}

.in::after { left: 8px }
.out::after { right: 8px }
.edge:hover::after { background: #000 }
@container (width < 16px) { .edge::after { display: none } }
