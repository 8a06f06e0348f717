.app { display: flex; flex-direction: column; height: 100dvh; min-height: 700px }

main { flex: 1; display: grid; gap: 8px; min-height: 0; padding: 0 8px 8px }
