import ./helpers { Plan, episode_with, marker, season_of }
import ./season { Season }

test "a marker has to end within the episode" {
  var episode = episode_with([marker(:credits, 900, 1000)])
  expect not episode.add(marker(:story, 990, 1001))
  expect not episode.replace(0, marker(:credits, 900, 1001))
  expect episode.markers == [marker(:credits, 900, 1000)]
}

test "a recap can only cover earlier episodes" {
  var episode = episode_with([], number: 3)
  for covered in [0, 3, 4] {
    expect not episode.add(marker(:recap, 0, 10, covers: [1, covered]))
  }

  expect episode.add(marker(:recap, 0, 10, covers: [1, 2]))
}

test "a saved season reads back, unless it has been made to break the rules" {
  season = season_of([Plan { length: 1000, markers: [marker(:credits, 900, 999)] }])
  text = json.encode(season)
  expect json.try_decode<Season>(text) == season
  expect json.try_decode<Season>(text.replace("999", "1001")) is none
  expect json.try_decode<Season>(text.replace("999", "900")) is none
  expect json.try_decode<Season>(text.replace(`"number":1`, `"number":2`)) is none
  expect json.try_decode<Season>(`{"show":"Test","episodes":[]}`) is none
}
