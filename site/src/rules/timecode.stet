// Frames as people read and type them.
import ./frames { Frame, Span, per_second }

// Minutes, seconds and frames, as in "01:30:12". Hours go in front only when there are some.
pub fn write(frame: Frame) -> Text {
  whole = frame / per_second
  rest =
    "{(whole / 60 % 60).zero_pad(2)}:{(whole % 60).zero_pad(2)}:{(frame % per_second).zero_pad(2)}"
  if whole >= 3600 { "{whole / 3600}:{rest}" } else { rest }
}

// Reads what `write` writes, and also "90" and "1:30", which both mean ninety seconds.
pub fn read(text: Str) -> Frame? {
  var parts = List<Int>()
  for part in text.trim().split(':') { parts.push(try Frame.of(try part.parse_digits(10))) }

  match parts {
    [seconds] => from_parts(seconds / 60, seconds % 60, 0)
    [minutes, seconds] => from_parts(minutes, seconds, 0)
    [minutes, seconds, frame] => from_parts(minutes, seconds, frame)
    [hours, minutes, seconds, frame] if minutes < 60 =>
      from_parts(hours * 60 + minutes, seconds, frame)
    else => none
  }
}

// Reads only hours, minutes, seconds and frames, so that "10:00:00" can't pass for ten minutes.
pub fn read_in_full(text: Str) -> Frame? {
  if text.split(':').list().size == 4 { read(text) } else { none }
}

fn from_parts(minutes: Int, seconds: Int, frame: Int) -> Frame? {
  if seconds >= 60 or frame >= per_second { return none }
  Frame.of((minutes * 60 + seconds) * per_second + frame)
}

// What a viewer's player would show, as in "1:30". It goes on counting minutes past the hour, so
// that it's never mistaken for a timecode.
pub fn clock(frame: Int) -> Text {
  whole = frame / per_second
  "{whole / 60}:{(whole % 60).zero_pad(2)}"
}

pub fn clock_range(span: Span) -> Text { "{clock(span.start)}–{clock(span.end)}" }

// A length in words, rounded down to the second unless it's shorter than one.
pub fn duration(length: Int) -> Text {
  whole = length / per_second
  if 0 < length < per_second { return length.with_noun("frame", "frames") }
  if whole < 60 { return "{whole} s" }
  if whole % 60 == 0 { "{whole / 60} min" } else { "{whole / 60} min {whole % 60} s" }
}
