.inspector {
  flex: 1;
  display: flex;
  flex-wrap: wrap;
  align-items: center;
  gap: 8px 16px;
  min-height: 76px;
  padding: 8px 8px 8px 12px;
  border-top: 1px solid var(--edge);
  outline: none;
}

.invitation { display: grid; flex: 1; margin: 0; font-size: 12px; text-align: center }
.invitation b { color: var(--foreground); font-size: 13px; font-weight: 500 }

.field { display: grid; gap: 2px }
.caption { color: var(--tone, var(--muted-foreground)); font-size: 11px; white-space: nowrap }
.caption b { color: var(--foreground) }
.problem { width: 0; color: var(--lost) }
select { width: 92px }

.edge-field { display: flex; align-items: center; gap: 8px }

.still {
  width: 80px;
  height: 45px;
  padding: 0;
  overflow: hidden;
  border-radius: 4px;
  box-shadow: 0 0 0 1px var(--edge);
}

.entry { display: flex; align-items: center }

.entry input {
  width: 98px;
  margin-right: 2px;
  padding-inline: 6px;
  font-size: 13px;
  text-align: center;
}

.entry :global(button) { width: 26px; min-width: 0; padding: 0 }

.covers { flex: 1 1 0; min-width: 120px }
.covers .chips { flex-wrap: nowrap; overflow-x: auto; scrollbar-width: thin }
.delete { margin-left: auto }

.long-season .covers { order: 1; flex-basis: 100%; min-width: 0 }

/* The room for that row is always there, so that selecting a recap doesn't move the timeline. */
@media (width >= 1100px) {
  .long-season { min-height: 110px }
  .long-season .covers { display: flex; align-items: center; gap: 10px }
}

@media (width < 1100px) { .long-season .covers .chips { flex-wrap: wrap } }

/* Here there isn't room for the stills, and a second row would move the timeline under the pointer. */
@media (1100px <= width < 1240px), (720px <= width < 890px) { .still { display: none } }
