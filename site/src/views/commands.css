.help { width: min(680px, 100vw - 24px); max-width: none }
ul { display: grid; gap: 4px; margin: 8px 0; padding: 0; list-style: none }
li { margin: 0 }
b { color: var(--tone) }
.keys { display: block; columns: 260px; column-gap: 32px; font-size: 13px }
.keys > :global(div) { break-inside: avoid; padding-block: 2px }
