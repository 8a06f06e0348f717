.timeline { grid-area: timeline; display: flex; flex-direction: column }

header {
  display: flex;
  flex-wrap: wrap;
  align-items: center;
  gap: 4px 10px;
  padding: 6px 6px 4px 12px;
}

h2 {
  max-width: 300px;
  min-width: 0;
  margin: 0;
  overflow: hidden;
  font-size: 14px;
  text-overflow: ellipsis;
  white-space: nowrap;
}

.rename { margin: 0 auto 0 -8px }
h2 span { margin-right: 4px; font-weight: 400 }

.sheet { display: grid; grid-template-columns: 84px minmax(0, 1fr); padding: 0 14px 6px 12px }

/* The labels and the tracks are separate columns, which have to have the same rows. */
.rows { display: grid; grid-template-rows: 18px 44px repeat(4, 23px) 28px; gap: 2px }

.labels > * {
  display: flex;
  align-items: center;
  color: var(--tone, var(--muted-foreground));
  font-size: 12px;
}

.tracks { position: relative; cursor: col-resize; touch-action: pan-y; user-select: none }

.labels :global(button) {
  width: 23px;
  min-width: 0;
  height: 23px;
  min-height: 0;
  margin: 0 4px 0 auto;
  padding: 0;
}

@media (pointer: coarse) { .rows { grid-template-rows: 22px 44px repeat(4, 32px) 28px } }

@media (width < 720px) {
  .sheet { grid-template-columns: 72px minmax(0, 1fr); padding-left: 8px }
  h2 { max-width: calc(100% - 90px) }
  h2 span { display: none }
}
