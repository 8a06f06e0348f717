import ./rules/checks

test "the sample has the mistakes that it's meant to, and no others" {
  found = season().episodes.map(episode => {
    checks.findings(episode)
      .map(finding => (finding.problem.severity.name, Int(finding.span.length())))
  })

  expect found == [
    [],
    [],
    [("lost", 576)],
    [("useless", 10), ("note", 480)],
    [],
    [("lost", 216), ("useless", 48)],
  ]
}

test "its episodes are of different lengths, so that the end to measure from matters" {
  expect season().episodes.map(episode => episode.length / 24) == [640, 610, 640, 670, 653, 750]
}

test "its recaps retell what their names say" {
  recaps = season().episodes.map(episode => episode.scenes.filter(scene => scene.kind == :recap))
  expect recaps.map(scenes => scenes.flat_map(scene => copy scene.retells))
    == [[], [1], [1, 2], [1, 3], [2, 4], [1, 3, 4, 5]]
  for scene in recaps.flat_map(scenes => copy scenes) {
    expect scene.name == "Recap of episode {scene.retells[0]}"
  }
}
