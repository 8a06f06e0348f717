.app { display: flex; flex-direction: column; height: 100dvh; min-height: 760px; background: var(--backdrop) }

main {
  flex: 1;
  display: grid;
  grid-template-columns: clamp(230px, 20vw, 320px) minmax(0, 1fr) clamp(320px, 25vw, 400px);
  grid-template-rows: minmax(0, 1fr) 336px;
  gap: 8px;
  min-height: 0;
  padding: 0 8px 8px;
}
