/* It hangs from the top, so that its fields stay put while what's under them comes and goes. */
.import-dialog { width: min(760px, 100vw - 24px); max-width: none; max-height: 88dvh; margin-top: 6dvh }

.source { display: flex; align-items: center; gap: 12px; margin-block: 12px }
.source > span { min-width: 0; overflow-wrap: anywhere }
.source :global(button) { flex: none }
.first-frame { margin-bottom: 12px }
.first-frame input { width: 130px }

.alert, .arrivals { margin-top: 14px }
.arrivals { max-height: 40vh }
.title { overflow-wrap: anywhere }

.complaints { max-height: 32vh; margin: 8px 0 0; padding: 0; overflow-y: auto; list-style: none }
.complaints li { margin: 0 0 4px; font-size: 13px; overflow-wrap: anywhere }
