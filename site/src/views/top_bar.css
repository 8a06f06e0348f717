.top-bar { display: flex; align-items: center; gap: 12px; padding: 7px 8px 7px 12px }
h1 { display: flex; align-items: center; gap: 8px; margin: 0; font-size: 15px; white-space: nowrap }

h1 :global(svg) {
  box-sizing: content-box;
  width: 14px;
  height: 14px;
  padding: 6px;
  border-radius: 7px;
  background: var(--titles);
  color: var(--backdrop);
  fill: currentColor;
}

h1 .muted { font-weight: 400 }
.actions { display: flex; align-items: center; gap: 4px; margin-left: auto }
.alert { margin: 0 8px 8px }

@media (width < 720px) {
  .top-bar { gap: 0 }
  h1 > span { position: absolute; opacity: 0; pointer-events: none }
  .actions { gap: 0 }
}
