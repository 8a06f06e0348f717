import ./helpers { Plan, Sketch, low_water, marker, painted_runs, season_of, sketched }

fn example() -> Season {
  second = [marker(:titles, 50, 101), marker(:recap, 1, 50, covers: [1]), marker(:story, 98, 200)]
  season_of([
    Plan { title: "Test", length: 1000, markers: [marker(:credits, 900, 1000)] },
    Plan { title: "Test", length: 1000, markers: second },
  ])
}

test "the JSON has the markers as they were made, and the skips as they're offered" {
  expect json.encode(json.decode<SeasonFile>(as_json(example())))
    == [
      `{"show":"Show","frames_per_second":24,"episodes":[`,
      `{"number":1,"title":"Test","frames":1000,"markers":[{"kind":"credits","start":900,"end":1000}],`,
      `"skips":[{"label":"Next episode","start":900,"end":1000,"ends_episode":true,`,
      `"automatic":{"has_seen":[],"in_a_row":1}}]},`,
      `{"number":2,"title":"Test","frames":1000,"markers":[`,
      `{"kind":"recap","start":1,"end":50,"covers":[1]},{"kind":"titles","start":50,"end":101},`,
      `{"kind":"story","start":98,"end":200}],`,
      `"skips":[{"label":"Skip recap & intro","start":1,"end":98,"ends_episode":false,`,
      `"automatic":{"has_seen":[1],"in_a_row":3}}]}]}`,
    ].join("")
}

test "times that fall between seconds stay exact in the JSON, the CSV and the WebVTT" {
  season = low_water()
  expect as_json(season) == json.pretty(
    [
      `{"show":"Low Water","frames_per_second":24,"episodes":[`,
      `{"number":1,"title":"One","frames":14400,"markers":[`,
      `{"kind":"titles","start":731,"end":1692},{"kind":"credits","start":12973,"end":14400}],`,
      `"skips":[{"label":"Skip intro","start":731,"end":1692,"ends_episode":false,`,
      `"automatic":{"has_seen":[],"in_a_row":3}},`,
      `{"label":"Next episode","start":12973,"end":14400,"ends_episode":true,`,
      `"automatic":{"has_seen":[],"in_a_row":1}}]},`,
      `{"number":2,"title":"Two","frames":14418,"markers":[`,
      `{"kind":"recap","start":0,"end":716,"covers":[1]},{"kind":"titles","start":716,"end":1565},`,
      `{"kind":"credits","start":13212,"end":14418}],`,
      `"skips":[{"label":"Skip recap & intro","start":0,"end":1565,"ends_episode":false,`,
      `"automatic":{"has_seen":[1],"in_a_row":3}},`,
      `{"label":"Next episode","start":13212,"end":14418,"ends_episode":true,`,
      `"automatic":{"has_seen":[],"in_a_row":1}}]},`,
      `{"number":3,"title":"Three","frames":14381,"markers":[],"skips":[]}]}`,
    ].join("")
  )
  expect as_csv(season).split_text("\r\n").list() == [
    "episode,title,kind,in,out,in_frame,out_frame,covers",
    "1,One,titles,00:30:11,01:10:12,731,1692,",
    "1,One,credits,09:00:13,10:00:00,12973,14400,",
    "2,Two,recap,00:00:00,00:29:20,0,716,1",
    "2,Two,titles,00:29:20,01:05:05,716,1565,",
    "2,Two,credits,09:10:12,10:00:18,13212,14418,",
    "",
  ]
  expect as_web_vtt(season.episode(1), true)
    == "WEBVTT\n\n00:00:30.459 --> 00:01:10.500\nSkip intro\n\n00:09:00.542 --> 00:10:00.000\nNext episode\n"
}

type Streak = Int where 1 <= it <= 5

test "a player that follows the export jumps just when the preview does" (
  sketches: List<Sketch>,
  in_a_row: Streak,
  has_next: Bool,
) {
  episode = sketched(sketches)
  histories: List<List<Int>> = [[], [1], [2], [1, 2]]
  for seen in histories {
    previewed = offers.offers_in(episode, Viewer { seen, in_a_row }, has_next)
      .map(offer => offer.manner != :button)
    exported = skip_entries(episode, has_next).map(entry => {
      entry.automatic is some(needs)
        and in_a_row >= needs.in_a_row
        and needs.has_seen.all(number => seen.has(number))
    })

    expect exported == previewed
  }
}

test "the CSV has a row for each marker, and a title can't become a formula" {
  var season = example()
  var first = copy season.episode(1)
  first.title = "=1+1, \"really\""
  season.put(first)
  expect as_csv(season).lines() == [
    "episode,title,kind,in,out,in_frame,out_frame,covers",
    `"1","'=1+1, ""really""","credits","00:37:12","00:41:16","900","1000",""`,
    "2,Test,recap,00:00:01,00:02:02,1,50,1",
    "2,Test,titles,00:02:02,00:04:05,50,101,",
    "2,Test,story,00:04:02,00:08:08,98,200,",
  ]
}

test "a WebVTT cue is rounded inward" {
  expect as_web_vtt(example().episode(2), false)
    == "WEBVTT\n\n00:00:00.042 --> 00:00:04.083\nSkip recap &amp; intro\n"
  expect cue_time(3_723_004) == "01:02:03.004"
}

fn milliseconds_in(time: Str) -> Int {
  parts = time.replace(".", ":").split(':').list().filter_map(part => part.parse_digits(10))
  expect time.size == "00:00:00.000".size and parts.size == 4
  ((parts[0] * 60 + parts[1]) * 60 + parts[2]) * 1000 + parts[3]
}

// The largest scale makes an episode of over an hour, whose frames fall between milliseconds.
test "the WebVTT has a cue for each skip, which is within a millisecond inside it" (
  sketches: List<Sketch>,
  has_next: Bool,
) {
  episode = sketched(sketches, scale: each(1, 7501))
  cues = as_web_vtt(episode, has_next).split_text("\n\n").list()[1..].map(cue => cue.lines())
  runs = painted_runs(episode)
  expect cues.size == runs.size
  for i, run in runs {
    (from, some(to)) = cues[i][0].cut_text(" --> ") else panic("it has no arrow")
    expect 0 <= milliseconds_in(from) * 24 - run.start * 1000 < 24
    expect 0 <= run.end * 1000 - milliseconds_in(to) * 24 < 24
    expect (cues[i][1] == "Next episode") == (has_next and run.end == episode.length)
  }
}

test "the CSV reads back as the markers, whatever the title" (sketches: List<Sketch>, title: Text) {
  var season = example()
  season.add_episode("Three", 1000)
  var episode = sketched(sketches, scale: 7501)
  episode.title = title
  season.put(episode)
  read_back = csv.rows(as_csv(season), ',').filter(row => row[0] == "3").map(row => {
    expect (timecode.read(row[3]), timecode.read(row[4])) == (row[5].to_int(), row[6].to_int())
    marker(
      Kind.from_name(row[2]) else panic("it has no kind"),
      row[5].to_int() else panic("it has no start"),
      row[6].to_int() else panic("it has no end"),
      covers: row[7].words().list().filter_map(word => word.to_int()),
    )
  })

  expect read_back == episode.markers.sorted_by(each => each.span.start)
}

expect file_stem("The Lamplighter: Series 2") == "the-lamplighter-series-2"
expect file_stem("灯台") == "season"
