.chooser { display: flex; align-items: center; gap: 12px }
.chooser :global(button) { flex: none }
small { min-width: 0; overflow-wrap: anywhere }
