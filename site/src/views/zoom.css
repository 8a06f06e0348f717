.zoom { display: flex; align-items: center; margin-left: auto }
.window { width: 130px; margin: 0 6px 0 14px }
