.findings {
  grid-area: findings;
  display: flex;
  flex-direction: column;
  gap: 8px;
  min-height: 0;
  padding: 12px;
  overflow-y: auto;
  outline: none;
}

ul { display: grid; gap: 6px; margin: 0; padding: 0; list-style: none }
ul:empty { display: none }
.findings > h2:not(:first-child) { margin-top: 8px }
li, p { margin: 0; font-size: 13px }

.here li {
  padding: 8px 10px;
  border-radius: 8px;
  background: color-mix(in srgb, var(--tone) 11%, transparent);
}

.elsewhere { gap: 3px }
.elsewhere li { padding-inline: 10px }

.heading { display: flex; align-items: center; justify-content: space-between }
.heading b { color: var(--tone); font-weight: 600 }
.heading button { color: var(--foreground); font-size: 12px; font-variant-numeric: tabular-nums }
.explanation { margin-top: 2px; line-height: 1.4 }

.mend {
  margin-top: 8px;
  border-color: transparent;
  background: var(--tone);
  color: var(--backdrop);
  font-weight: 600;
}

.verdict {
  display: flex;
  align-items: center;
  gap: 10px;
  padding: 10px;
  border-radius: 8px;
  background: #ffffff0a;
  line-height: 1.4;
}

.verdict :global(svg) { flex: none; width: 20px; height: 20px }
.clean :global(svg) { color: var(--story) }

/* Beside the timeline, it takes that one's height and scrolls, so a long list can't move the page. */
@media (width >= 1100px) { .findings { contain: size } }
