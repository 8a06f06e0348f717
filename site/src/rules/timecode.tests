test "a timecode has minutes, seconds and frames, and hours if it needs them" {
  expect write(0) == "00:00:00"
  expect write(2172) == "01:30:12"
  expect write(86_399) == "59:59:23"
  expect write(86_400) == "1:00:00:00"
}

test "every timecode reads back" (frame: Frame) { expect read(write(frame)) == frame }

test "seconds, or minutes and seconds, can be typed alone" {
  expect read("90") == 2160
  expect read(" 1:30 ") == 2160
  expect read("75:00") == 108_000
}

test "what isn't a time is refused" {
  for text in [
    "", "soon", "-5", "1:", "1:60", "1:30:24", "1:60:00:00", "25:00:00:00", "1:1:1:1:1",
  ] {
    expect read(text) is none
  }

  expect read("9223372036854775807:00") is none
}

test "a full timecode needs all four parts" {
  expect read_in_full(" 10:00:01:02 ") == 864_026 and read_in_full("0:0:0:0") == 0
  for text in ["10:00:00", "90", "10:00:00:24", "10:00:00:"] { expect read_in_full(text) is none }
}

test "reading never panics" (text: Text) { _ = read(text) }

test "clocks and lengths are rounded down to the second" {
  expect clock(2183) == "1:30"
  expect [0, 1, 23, 47, 1440, 2183].map(duration)
    == ["0 s", "1 frame", "23 frames", "1 s", "1 min", "1 min 30 s"]
}
