// The people whom the preview can follow.

// `in_a_row` counts the episodes of this sitting, including the one that's playing. Without
// `autoplays`, the player never jumps by itself.
pub data Viewer { seen: List<Int> = [], in_a_row: Int = 1, autoplays: Bool = true }

pub table Persona | label: Str       | story: Str {
  newcomer        | "Newcomer"       | "Has never seen the show, and starts with this episode."
  weekly          | "Weekly regular" | "Has seen every earlier episode, and sits down for just this one."
  binger          | "Third in a row" | "Has seen every earlier episode, and comes straight from the last two."
  late_start      | "Late starter"   | "Joined two episodes ago, missed all before that, and hasn't stopped since."
}

// What this person has behind them on reaching an episode. Nobody is on a third episode in a row
// before episode 3.
pub fn Persona.at(self, number: Int) -> Viewer {
  require number >= 1
  claim every other: Int {
    result.seen.has(other)
      == (1 <= other < number and match self {
        :newcomer => false
        :weekly | :binger => true
        :late_start => other >= number - 2
      })
  }

  // A run of episodes is made of this one and others that they've really seen.
  claim 1 <= result.in_a_row <= number
  claim every other in number - result.in_a_row + 1..number { result.seen.has(other) }

  streak = min(3, number)
  match self {
    :newcomer => Viewer {}
    :weekly => Viewer { seen: numbers(1, number) }
    :binger => Viewer { seen: numbers(1, number), in_a_row: streak }
    :late_start => Viewer { seen: numbers(number - streak + 1, number), in_a_row: streak }
  }
}

fn numbers(from: Int, below: Int) -> List<Int> {
  List.filled_by(max(0, below - from), i => from + i)
}

pub fn Viewer.set_seen(edit self, number: Int, has_seen: Bool) {
  claim @seen.has(number) == has_seen
  claim every other: Int {
    other == number or @seen.has(other) == (old @seen).has(other)
  }

  @seen.retain(other => other != number)
  if has_seen { @seen.push(number) }
  @seen.sort()
}

test "each persona arrives with their own history" {
  expect Persona.newcomer.at(5) == Viewer { seen: [], in_a_row: 1 }
  expect Persona.weekly.at(5) == Viewer { seen: [1, 2, 3, 4], in_a_row: 1 }
  expect Persona.binger.at(5) == Viewer { seen: [1, 2, 3, 4], in_a_row: 3 }
  expect Persona.late_start.at(5) == Viewer { seen: [3, 4], in_a_row: 3 }
  expect Persona.late_start.at(2) == Viewer { seen: [1], in_a_row: 2 }
}

test "everyone is new to the first episode" {
  for persona in Persona.all { expect persona.at(1) == Viewer {} }
}
