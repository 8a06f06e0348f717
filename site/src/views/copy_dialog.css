.copy-dialog { width: min(860px, 100vw - 24px); max-width: none }

.choices { display: grid; gap: 6px; margin: 0; padding: 0; list-style: none }

.choices li {
  display: flex;
  flex-wrap: wrap;
  align-items: center;
  justify-content: space-between;
  gap: 4px 12px;
  margin: 0;
}

label { display: flex; align-items: center; gap: 8px; font-weight: 400 }
label b { min-width: 52px; color: var(--tone) }
.chips button { width: 140px; font-variant-numeric: tabular-nums }

.destinations { max-height: 44vh; margin-top: 16px }
.after { width: 200px }
.all { display: none }

/* Here the rows are cards, and the table's header is only a bare box, so one with words replaces it. */
@media (width <= 48rem) {
  .all { display: flex; gap: 12px; margin-top: 16px; padding-block: 8px }
  .destinations { margin-top: 0 }
  .destinations :global(thead) { display: none }
}

@media (width < 720px) {
  .after { width: 110px }

  /* The table keeps room for all of its columns, even once its rows have become cards. */
  .destinations :global(table) { min-width: 0 }
}
