.episodes { grid-area: episodes; display: flex; flex-direction: column; min-height: 0 }
header { display: flex; align-items: center; justify-content: space-between; padding: 8px 12px }
ol { flex: 1; min-height: 0; margin: 0; padding: 0 6px 6px; overflow-y: auto; list-style: none }
li { margin: 0 }

li > button {
  display: grid;
  grid-template-columns: 18px minmax(0, 1fr) auto;
  align-items: center;
  gap: 2px 6px;
  width: 100%;
  padding: 7px 8px;
  border-radius: 8px;
  text-align: left;
}

li > button:hover { background: #ffffff0a }
li > [aria-current="true"] { background: #ffffff14; box-shadow: inset 0 0 0 1px #ffffff1f }

.ordinal {
  grid-row: span 2;
  color: var(--muted-foreground);
  font: 19px Georgia, "Liberation Serif", serif;
}

b {
  overflow: hidden;
  font-size: 13px;
  font-weight: 600;
  text-overflow: ellipsis;
  white-space: nowrap;
}

.bar { display: flex; grid-area: 2 / 2 / 3 / 4; margin-right: 40px }
.from-end { justify-content: end }
time { grid-area: 2 / 3; justify-self: end; font-size: 11px; font-variant-numeric: tabular-nums }

.standing { justify-self: end; font-size: 11px }

.count {
  min-width: 18px;
  border-radius: 9px;
  background: var(--tone);
  color: var(--backdrop);
  font-weight: 700;
  text-align: center;
}

.clean { color: var(--story); font-size: 13px }
.add { margin: 0 6px 6px; color: var(--muted-foreground) }
