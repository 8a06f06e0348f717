// A made-up season to try the editor on. Its first two episodes are marked well, the fifth isn't
// marked at all, and the others have the mistakes that such teams really make.
import ./rules/episode { Backdrop, Kind, Marker, Scene }
import ./rules/frames { Span, seconds }
import ./rules/season { Season }

// The page opens here, where there's both a button to press and a scene to rescue.
pub const first_number = 3
pub const first_frame = seconds(47)

pub fn season() -> Season {
  var made = Season("The Lamplighter", "The Dark Lamp", length_of(first), scenes: logged(first))
  for (title, cuts) in [
    ("Salt and Paraffin", second), ("The Drowned Bell", third), ("Slack Water", fourth),
    ("The Other Light", fifth), ("Landfall", sixth),
  ] {
    made.add_episode(title, length_of(cuts), scenes: logged(cuts))
  }

  mark(edit made, 1, [marker(:story, 0, 65), marker(:titles, 65, 107), marker(:credits, 580, 640)])
  mark(edit made, 2, [
    marker(:recap, 0, 30, covers: [1]),
    marker(:titles, 30, 72),
    marker(:credits, 550, 610),
  ])

  // Nobody noticed the scene in the middle of these credits.
  mark(edit made, 3, [
    marker(:recap, 0, 30, covers: [1, 2]),
    marker(:titles, 30, 72),
    marker(:credits, 556, 640),
  ])

  // This recap stops ten frames short of the titles.
  short_recap = Marker {
    kind: :recap,
    span: Span { start: 0, end: seconds(30) - 10 },
    covers: [1, 3],
  }

  mark(edit made, 4, [
    short_recap,
    marker(:titles, 30, 72),
    marker(:credits, 590, 670),
    marker(:story, 625, 645),
  ])

  // The titles start too soon, and the credits stop too soon.
  mark(edit made, 6, [
    marker(:recap, 0, 48, covers: [1, 3, 4, 5]),
    marker(:titles, 89, 140),
    marker(:credits, 690, 748),
  ])
  made
}

fn marker(kind: Kind, start: Int, end: Int, covers: List<Int> = []) -> Marker {
  Marker { kind, span: Span { start: seconds(start), end: seconds(end) }, covers }
}

fn mark(edit made: Season, number: Int, markers: [Marker]) {
  var episode = copy made.episode(number)
  for each in markers { episode.add(each) }
  made.put(episode)
}

// A scene whose place isn't known yet. Its length is in seconds.
data Cut {
  kind: Kind,
  length: Int,
  name: Text,
  backdrop: Backdrop = :lighthouse,
  lines: List<Text> = [],
  retells: List<Int> = [],
}

fn length_of(cuts: [Cut]) -> Int { seconds(cuts.sum(cut => cut.length)) }

fn logged(cuts: [Cut]) -> List<Scene> {
  var scenes = List<Scene>()
  for cut in cuts {
    start = scenes.last()?.span.end else 0
    span = Span { start, end: start + seconds(cut.length) }
    scenes.push(Scene {
      kind: cut.kind,
      span,
      name: cut.name,
      backdrop: cut.backdrop,
      lines: cut.lines,
      retells: cut.retells,
    })
  }

  scenes
}

fn story(length: Int, backdrop: Backdrop, name: Str, lines: List<Text>) -> Cut {
  Cut { kind: :story, length, name, backdrop, lines }
}

fn recap(length: Int, backdrop: Backdrop, from: Int, line: Str) -> Cut {
  Cut {
    kind: :recap,
    length,
    name: "Recap of episode {from}",
    backdrop,
    lines: [line],
    retells: [from],
  }
}

fn credits(length: Int) -> Cut { Cut { kind: :credits, length, name: "Credits" } }

const titles = Cut { kind: :titles, length: 42, name: "Main titles" }

const first: List<Cut> = [
  story(65, :storm, "The light goes out", [
    "Forty years it has never missed a night.",
    "Then why can't I see it?",
  ]),
  titles,
  story(118, :harbor, "Wren arrives", [
    "One ticket to Skerry Point, please.",
    "Nobody buys just the one way.",
  ]),
  story(127, :cottage, "An empty chair", [
    "His tea is still warm.",
    "Grandad never leaves his tea.",
  ]),
  story(104, :cave, "Wet footprints", ["They go down to the water.", "And they don't come back."]),
  story(124, :lighthouse, "Wren lights the lamp", ["Someone has to.", "Just until he's home."]),
  credits(60),
]

const second: List<Cut> = [
  recap(30, :cottage, 1, "Grandad never leaves his tea."),
  titles,
  story(131, :harbor, "No oil for sale", [
    "The whole town is out of paraffin?",
    "The whole town is out of it for you.",
  ]),
  story(112, :open_sea, "Tamsin's ferry", [
    "I'll take you, but I won't row past the bell.",
    "What bell?",
  ]),
  story(126, :cottage, "The logbook", ["He wrote down a ship every night.", "The same ship."]),
  story(109, :lighthouse, "Something answers", [
    "Three flashes, far out.",
    "There's nothing out there to flash.",
  ]),
  credits(60),
]

const third: List<Cut> = [
  recap(15, :cave, 1, "They go down to the water."),
  recap(15, :open_sea, 2, "I won't row past the bell."),
  titles,
  story(122, :cottage, "The tide table", [
    "The lowest tide in forty years is tonight.",
    "He circled it.",
  ]),
  story(108, :open_sea, "Past the bell", [
    "You said you'd never row this far.",
    "I say a lot of things.",
  ]),
  story(137, :cave, "The drowned chapel", [
    "It's been ringing under water all this time.",
    "Bells don't ring themselves.",
  ]),
  story(117, :storm, "The tide turns", ["Leave it, Wren!", "It has his name on it!"]),
  credits(35),
  story(24, :cave, "Someone rings the bell", ["She came, then.", "Good girl. Now keep it lit."]),
  credits(25),
]

const fourth: List<Cut> = [
  recap(15, :lighthouse, 1, "Just until he's home."),
  recap(15, :cave, 3, "Bells don't ring themselves."),
  titles,
  story(140, :harbor, "The sea stands still", [
    "The tide was due at six.",
    "It's never been late before.",
  ]),
  story(121, :cottage, "The harbormaster calls", [
    "Put that lamp out, child.",
    "Tell me who it's calling first.",
  ]),
  story(133, :open_sea, "Rowing on glass", ["Don't look down.", "Tamsin, there are streets."]),
  story(124, :lighthouse, "The last of the oil", [
    "That's enough for one more night.",
    "Then we'd better not waste it.",
  ]),
  credits(35),
  story(20, :harbor, "A can on the quay", ["Full to the brim.", "And still dripping seawater."]),
  credits(25),
]

const fifth: List<Cut> = [
  recap(15, :lighthouse, 2, "Three flashes, far out."),
  recap(15, :open_sea, 4, "Tamsin, there are streets."),
  titles,
  story(115, :cottage, "The code", [
    "Three flashes isn't a warning.",
    "It's how he says good night.",
  ]),
  story(142, :storm, "Into the weather", ["Keep our light behind you.", "And his in front."]),
  story(128, :cave, "The keeper below", ["Every town needs a light, Wren.", "Even a drowned one."]),
  story(136, :harbor, "The town decides", [
    "We left them out there.",
    "Then bring every lantern you own.",
  ]),
  credits(60),
]

const sixth: List<Cut> = [
  recap(12, :storm, 1, "Then why can't I see it?"),
  recap(12, :cave, 3, "It has his name on it!"),
  recap(12, :open_sea, 4, "Don't look down."),
  recap(12, :harbor, 5, "Bring every lantern you own."),
  story(50, :cottage, "Two cups", ["You've laid the table for two.", "I know what I've done."]),
  titles,
  story(138, :harbor, "Every lantern", [
    "Is that all of them?",
    "That's the school's jam jars too.",
  ]),
  story(151, :storm, "The ship comes in", ["She's forty years late.", "Hold the light steady!"]),
  story(129, :open_sea, "Morning", ["The bell has stopped.", "It has nobody left to call."]),
  story(132, :lighthouse, "The new keeper", ["You kept it lit.", "Your tea's gone cold."]),
  credits(60),
]
