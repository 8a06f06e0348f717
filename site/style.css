@import "stet/look";

@palette { color: #f2b84b; gray: cool }

:root {
  --font-size: 14px;
  --spacing: 3.5px;
  --radius: 8px;

  --backdrop: #0c0e13;
  --panel: #151821;
  --well: #0f1219;
  --edge: #272c39;

  --recap: #b99cff;
  --titles: #f2b84b;
  --credits: #6cb8ff;
  --story: #5fd8a0;
  --lost: #ff6b6b;
  --caution: #ff9f5a;
}

/* Whatever belongs to a kind of marker or finding takes its color from `--tone`. */
[data-kind="recap"] { --tone: var(--recap) }
[data-kind="titles"] { --tone: var(--titles) }
[data-kind="credits"] { --tone: var(--credits) }
[data-kind="story"] { --tone: var(--story) }
[data-severity="lost"] { --tone: var(--lost) }
[data-severity="unmarked"], [data-severity="incomplete"] { --tone: var(--recap) }
[data-severity="useless"] { --tone: var(--caution) }
[data-severity="note"] { --tone: var(--muted-foreground) }

.panel {
  min-width: 0;
  background: var(--panel);
  border: 1px solid var(--edge);
  border-radius: 12px;
}

.eyebrow {
  margin: 0;
  color: var(--muted-foreground);
  font-size: 11px;
  font-weight: 600;
  letter-spacing: 0.07em;
  text-transform: uppercase;
}

.timecode {
  font-family: ui-monospace, "SF Mono", Menlo, Consolas, "Liberation Mono", monospace;
  font-variant-numeric: tabular-nums;
}

/* A row of small toggles, such as one for each episode. */
.chips { display: flex; flex-wrap: wrap; align-items: center; gap: 4px }

.chips > button {
  min-width: 26px;
  height: 26px;
  min-height: 0;
  padding: 0 6px;
  border-radius: 6px;
  color: var(--muted-foreground);
  font-size: 12px;
}

.chips > [aria-pressed="true"] {
  border-color: transparent;
  background: var(--tone, var(--foreground));
  color: var(--backdrop);
}
