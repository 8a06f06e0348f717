// A viewer's way through the season, as a streaming player would take them: playing, skipping,
// moving on to the next episode, and coming back another day.
import ./episode { Episode }
import ./frames { Frame, Span }
import ./offers { Offer, recaps_are_seen }
import ./season { Season }
import ./skips { is_story }
import ./viewer { Viewer }

pub const countdown_length = frames.seconds(8)
pub const resume_rewind = frames.seconds(5)

// `frame` equals the episode's length once that has ended. A countdown starts no earlier than
// `since`, which is where the viewer came in. `is_staying` means that they've called it off.
pub data Sitting {
  number: Int,
  viewer: Viewer,
  frame: Frame = 0,
  since: Frame = 0,
  is_staying: Bool = false,
}

// What happened in a moment of playing.
pub type Step = played | skipped(Span) | advanced | stopped

// Going from `before` to `after` passes no story. It either stays in the episode, or goes to the
// very start of the next one.
spec fn loses_no_story(season: Season, before: Sitting, after: Sitting) -> Bool {
  (after.number == before.number or (after.number == before.number + 1 and after.frame == 0))
    and every frame in before.frame..reached(season, before, after) {
      not is_story(season.episodes[before.number - 1], frame)
    }
}

spec fn passes_only_seen_recaps(season: Season, before: Sitting, after: Sitting) -> Bool {
  every frame in before.frame..reached(season, before, after) {
    recaps_are_seen(season.episodes[before.number - 1], before.viewer, frame)
  }
}

// The viewer was in a skip, and has gone to its end. If that's the end of the episode, they've gone
// to the start of the next one, if there is one.
spec fn takes_the_skip(season: Season, before: Sitting, after: Sitting) -> Bool {
  episode = season.episodes[before.number - 1]
  skip = skips.skip_at(episode, before.frame) else return false
  if skip.end == episode.length and before.number < season.episodes.size {
    after.number == before.number + 1 and after.frame == 0
  } else {
    after.number == before.number and after.frame == skip.end
  }
}

spec fn has_ended(season: Season, sitting: Sitting) -> Bool {
  sitting.frame >= season.episodes[sitting.number - 1].length
}

// The viewer has now seen the episode that they've moved on from, if any, and no other is new.
spec fn keeps_history(before: Sitting, after: Sitting) -> Bool {
  after.viewer.autoplays == before.viewer.autoplays and every number: Int {
    after.viewer.seen.has(number)
      == (before.viewer.seen.has(number) or before.number == number < after.number)
  }
}

spec fn reached(season: Season, before: Sitting, after: Sitting) -> Int {
  if after.number == before.number {
    after.frame
  } else {
    season.episodes[before.number - 1].length
  }
}

pub fn Sitting.has_next(self, season: Season) -> Bool { @number < season.episodes.size }

pub fn Sitting.offer(self, season: Season) -> Offer? {
  require season.has(@number)
  spec showing = season.episodes[@number - 1]
  claim result?.span == skips.skip_at(showing, @frame)

  // It's put as the viewer's list puts it, unless they've called off its countdown.
  claim if result is some(offer) {
    listed = offers.manner_of(showing, offer.span, @viewer, @number < season.episodes.size)
    offer.manner == if listed == :countdown and @is_staying { :button } else { listed }
  }

  episode = season.episode(@number)
  span = try skips.skip_at(episode, @frame)
  manner = offers.manner_of(episode, span, @viewer, @has_next(season))
  Offer { span, manner: if manner == :countdown and @is_staying { :button } else { manner } }
}

// The frame at which this offer's countdown runs out.
pub fn Sitting.deadline(self, offer: Offer) -> Int {
  min(max(offer.span.start, @since) + countdown_length, offer.span.end)
}

pub fn Sitting.seek(edit self, frame: Frame) {
  claim @frame == frame and @number == old @number and @viewer == old @viewer

  self = Sitting { number: @number, viewer: @viewer, frame, since: frame }
}

fn Sitting.start_next(edit self) {
  var viewer = copy @viewer
  viewer.set_seen(@number, true)
  viewer.in_a_row += 1
  self = Sitting { number: @number + 1, viewer }
}

// Plays up to `count` frames, or else makes one automatic jump. It stops short at the start of a
// skip, so that a fast preview can't miss one.
pub fn Sitting.play(edit self, season: Season, count: Frame) -> Step {
  require season.has(@number)
  claim season.has(@number)
  claim keeps_history(old self, self)
  claim @viewer.in_a_row == old @viewer.in_a_row + @number - old @number
  claim if result == :played {
    @number == old @number and old @frame <= @frame <= old @frame + count
  } else {
    loses_no_story(season, old self, self) and passes_only_seen_recaps(season, old self, self)
  }

  // It jumps when an offer says that it will, and at no other time.
  spec offered = (old self).offer(season)
  claim match result {
    :played => offered?.manner != :automatic and (count == 0 or @frame > old @frame)
    :skipped(span) =>
      offered == Offer { span, manner: :automatic } and takes_the_skip(season, old self, self)
    :advanced => @viewer.autoplays
      and @number == old @number + 1
      and (has_ended(season, old self) or offered?.manner == :countdown)
    :stopped => self == old self and has_ended(season, self)
  }

  // However fast it plays, it never runs past the moment when a skip is offered.
  claim if result == :played {
    every skip in skips.skips_of(season.episodes[@number - 1]) {
      not (old @frame < skip.start < @frame)
    }
  }

  episode = season.episode(@number)
  if @frame >= episode.length {
    if not @viewer.autoplays or not @has_next(season) { return :stopped }
    @start_next()
    return :advanced
  }

  var stop: Int = next_skip_start(episode, @frame)
  if @offer(season) is some(offer) {
    if offer.manner == :automatic {
      @frame = offer.span.end
      return :skipped(offer.span)
    }

    if offer.manner == :countdown {
      if @frame >= @deadline(offer) {
        @start_next()
        return :advanced
      }

      stop = @deadline(offer)
    }
  }

  @frame = min(@frame + count, stop)
  :played
}

fn next_skip_start(episode: Episode, frame: Int) -> Frame {
  skips.skips_of(episode).first_where(skip => skip.start > frame)?.start else episode.length
}

// Presses the button that's showing: a skip's, or "Next episode" once this one has ended.
pub fn Sitting.press(edit self, season: Season) {
  require season.has(@number)
  claim season.has(@number)
  claim keeps_history(old self, self)
  claim @viewer.in_a_row == old @viewer.in_a_row + @number - old @number
  claim loses_no_story(season, old self, self)

  // It lands at the end of the whole run, so there's never a second button to press at once.
  claim @number != old @number or not skips.may_skip(season.episodes[@number - 1], @frame)
  claim if (old self).offer(season) is not none {
    takes_the_skip(season, old self, self)
  } else if has_ended(season, old self) and old @number < season.episodes.size {
    @number == old @number + 1
  } else {
    self == old self
  }

  episode = season.episode(@number)
  if skips.skip_at(episode, @frame) is some(skip) { @frame = skip.end }
  if @frame >= episode.length and @has_next(season) { @start_next() }
}

// The viewer leaves, and comes back another day. An episode counts as finished only if there's
// nothing left but its closing skip, so a scene after the credits keeps it open.
pub fn Sitting.resume(edit self, season: Season) {
  require season.has(@number)
  claim season.has(@number)
  claim keeps_history(old self, self) and @viewer.in_a_row == 1
  claim loses_no_story(season, old self, self) and passes_only_seen_recaps(season, old self, self)
  claim (@number != old @number)
    == (old @number < season.episodes.size
      and (has_ended(season, old self) or (old self).offer(season)?.manner == :countdown))
  claim @number != old @number or old @frame - resume_rewind <= @frame <= old @frame

  episode = season.episode(@number)
  is_finished = @frame >= episode.length and @has_next(season)
  if is_finished or @offer(season)?.manner == :countdown {
    @start_next()
  } else {
    @seek(rewound(episode, @frame))
  }

  @viewer.in_a_row = 1
}

// A few seconds back, but not into a skip that's already over, whose button would only flash.
fn rewound(episode: Episode, from: Frame) -> Frame {
  claim result <= from

  floor = skips.skips_of(episode).last_where(skip => skip.end <= from)?.end else 0
  max(floor, from - resume_rewind)
}
