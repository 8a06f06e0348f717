.audience {
  grid-area: audience;
  display: flex;
  flex-direction: column;
  gap: 8px;
  min-height: 0;
  padding: 6px 12px 10px;
}

header { display: flex; align-items: center; justify-content: space-between; margin-right: -6px }

.personas { display: grid; grid-template-columns: 1fr 1fr; gap: 5px }

.personas [aria-pressed="true"] {
  border-color: transparent;
  background: var(--foreground);
  color: var(--backdrop);
}

.history {
  display: grid;
  grid-template-columns: auto 1fr;
  align-items: center;
  gap: 6px 10px;
  font-size: 13px;
}

/* It takes up to four rows, and as few as two in a low window, to leave room for the skips. */
.seen { max-height: clamp(56px, 100dvh - 690px, 116px); overflow-y: auto }

.autoplay {
  display: flex;
  align-items: center;
  gap: 6px;
  margin-left: auto;
  font-size: 13px;
  font-weight: 400;
}

.journey {
  flex: 1;
  min-height: 0;
  margin: 0 -6px;
  padding: 6px 0 0;
  overflow-y: auto;
  border-top: 1px solid var(--edge);
  list-style: none;
}

.journey li { margin: 0 }

.journey button {
  display: grid;
  grid-template-columns: auto 1fr auto;
  align-items: center;
  gap: 0 8px;
  width: 100%;
  padding: 5px 6px;
  border-radius: 6px;
  text-align: left;
}

.journey button:hover, .journey [aria-current="true"] { background: #ffffff0f }
.journey b { font-size: 13px; font-weight: 600 }
.journey time { font-size: 12px; font-variant-numeric: tabular-nums }
.journey small { grid-column: 2 / -1; font-size: 12px; text-wrap: pretty }
.journey em { grid-column: 2 / -1; color: var(--lost); font-size: 12px; font-style: normal }
.nothing { padding: 6px }

.totals {
  display: grid;
  grid-template-columns: repeat(3, 1fr);
  margin: 0;
  padding-top: 8px;
  border-top: 1px solid var(--edge);
}

.totals dt { color: var(--muted-foreground); font-size: 11px; font-weight: 400 }

.totals dd {
  margin: 0;
  font-size: 16px;
  font-weight: 600;
  font-variant-numeric: tabular-nums;
  white-space: nowrap;
}

.is-lost dd { color: var(--lost) }
