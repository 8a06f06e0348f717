// Time in an episode is counted in whole frames, so that "touching" and "overlapping" are exact.
import json { Json }

pub const per_second = 24

// A timecode has room for one day.
pub const longest = 24 * 60 * 60 * per_second

pub type Frame = Int where 0 <= it <= longest

// The frames from `start` up to `end`, which isn't one of them. So skipping a span lands on `end`.
pub data Span { start: Frame, end: Frame } where start < end
pub Span is Json

// This is none if there would be no frames in it.
pub fn span(start: Int, end: Int) -> Span? {
  if 0 <= start < end <= longest { Span { start, end } } else { none }
}

pub fn Span.length(self) -> Frame { @end - @start }

pub fn Span.has(self, frame: Int) -> Bool { @start <= frame < @end }

// Two spans that only touch don't overlap.
pub fn Span.overlaps(self, other: Span) -> Bool {
  claim result == any frame in @start..@end { other.start <= frame < other.end }

  @start < other.end and other.start < @end
}

pub fn Span.shared_with(self, other: Span) -> Span? {
  span(max(@start, other.start), min(@end, other.end))
}

pub fn seconds(count: Int) -> Int { count * per_second }
