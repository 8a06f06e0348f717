.outline {
  position: relative;
  display: block;
  height: 8px;
  overflow: hidden;
  border-radius: 3px;
  background: #2e3443;
}

i { position: absolute; top: 0; bottom: 0; min-width: 2px; background: var(--tone) }
