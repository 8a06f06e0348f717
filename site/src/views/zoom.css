.zoom { display: flex; align-items: center }
.chips { flex: none }
.window { width: 130px; min-width: 0; margin: 0 6px 0 14px }

@media (width < 720px) {
  .zoom { width: 100% }
  .window { flex: 1; width: 0; margin: 0 2px 0 8px }
}
