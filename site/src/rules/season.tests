// A project file may be written by hand.
import ./checks
import ./exports
import ./fixes

// A file with every field, in which each # is one of `numbers`.
const pattern = """
  \{"show": "Mine", "episodes": [
    \{"number": #, "title": "One", "length": #},
    \{"number": #, "title": "Two", "length": #,
     "scenes": [
       \{"kind": "recap", "span": \{"start": #, "end": #}, "name": "Previously", "retells": [#]},
       \{"kind": "story", "span": \{"start": #, "end": #}, "name": "Dawn", "backdrop": "cave", "lines": ["Hello."]}],
     "markers": [
       \{"kind": "recap", "span": \{"start": #, "end": #}, "covers": [#]},
       \{"kind": "credits", "span": \{"start": #, "end": #}}]}]}
  """

const numbers = [1, 500, 2, 1000, 0, 300, 1, 300, 1000, 0, 200, 1, 900, 1000]

fn file_with(chosen: [Int]) -> Text {
  var text = ""
  for i, part in pattern.split('#').list() {
    text.add(part)
    if chosen.get(i) is some(number) { text.add("{number}") }
  }

  text
}

// The README's rules for a file, in terms of its numbers.
fn is_sound(chosen: [Int]) -> Bool {
  (chosen[0], chosen[2], chosen[6], chosen[11]) == (1, 2, 1, 1)
    and [chosen[1], chosen[3]].all(length => 1 <= length <= 24 * 60 * 60 * 24)
    and [4, 7, 9, 12].all(at => 0 <= chosen[at] < chosen[at + 1] <= chosen[3])
}

test "a file with one number changed opens just when it's still sound, and can then be used" {
  var chosen: List<Int> = numbers
  chosen[each(0..numbers.size)] =
    each(-1, 0, 1, 2, 200, 300, 999, 1000, 1001, 2_073_600, 2_073_601, Int.max_value())
  opened = json.try_decode<Season>(file_with(chosen))
  expect (opened is not none) == is_sound(chosen)
  season = opened else return
  expect json.try_decode<Season>(json.encode(season)) == season
  expect exports.as_csv(season).lines().size == 3
  episode = season.episode(2)
  for finding in checks.findings(episode) {
    expect fixes.applied(episode, fixes.fix_for(episode, finding) else continue) != episode
  }
}

test "a file from before scenes said what they retell still opens" {
  older = file_with(numbers).replace(`, "retells": [1]`, "")
  expect json.decode<Season>(file_with(numbers)).episode(2).scenes[0].retells == [1]
  expect json.decode<Season>(older).episode(2).scenes[0].retells == []
}
