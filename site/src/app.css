.app {
  display: flex;
  flex-direction: column;
  height: 100dvh;
  min-height: 720px;
  background: var(--backdrop);
}

main {
  flex: 1;
  display: grid;
  grid-template:
    "episodes player audience" minmax(0, 1fr)
    "timeline timeline findings" auto
    / clamp(230px, 20vw, 320px) minmax(0, 1fr) clamp(320px, 25vw, 400px);
  gap: 8px;
  min-height: 0;
  padding: 0 8px 8px;
}

@media (width < 1100px) {
  .app { height: auto; min-height: 100dvh }

  main {
    grid-template:
      "player audience" 420px
      "timeline timeline" auto
      "episodes findings" auto
      / minmax(0, 1fr) 320px;
  }
}

@media (width < 720px) {
  main {
    grid-template: "player" "timeline" "findings" "audience" "episodes" / minmax(0, 1fr);
    align-content: start;
  }
}
