// Says in words what a skip does for a viewer, and why.
import unicode
import ./episode { Episode, Scene }
import ./offers { Offer }
import ./sitting
import ./timecode
import ./viewer { Viewer }

pub fn headline(episode: Episode, offer: Offer, has_next: Bool) -> Text {
  if offer.manner == :automatic { return "Auto-skips {offers.contents(episode, offer.span)}" }
  offers.button_label(episode, offer.span, has_next)
}

pub fn why(episode: Episode, offer: Offer, viewer: Viewer) -> Text {
  has_recap = offers.markers_in(episode, offer.span).any(marker => marker.kind == :recap)
  match offer.manner {
    :automatic if has_recap => "They're on a roll, and have seen all that it covers."
    :automatic => "They're on a roll, and know the titles by now."
    :countdown => "It starts by itself after {timecode.duration(min(sitting.countdown_length, offer.span.length()))}."
    :button => "A button, since {why_it_asks(episode, offer, viewer)}."
  }
}

fn why_it_asks(episode: Episode, offer: Offer, viewer: Viewer) -> Text {
  markers = offers.markers_in(episode, offer.span)
  recaps = markers.filter(marker => marker.kind == :recap)
  unseen =
    Set.of(recaps.flat_map(recap => recap.covers.filter(number => not viewer.seen.has(number))))
  if not unseen.is_empty() { return "they haven't seen {episodes(unseen.keys())}" }
  if recaps.any(recap => recap.covers.is_empty()) { return "the recap doesn't say what it covers" }
  if not viewer.autoplays { return "autoplay is off" }
  if offer.span.end == episode.length { return "there's no next episode" }

  var needed = 0
  for marker in markers {
    needed = max(needed, offers.streak_to_skip(marker.kind) else return "credits always ask")
  }

  "it takes {needed} in a row to auto-skip"
}

// What a sentence calls a logged scene.
pub fn scene_name(scene: Scene) -> Text {
  if unicode.trim(scene.name).is_empty() { "an unnamed scene" } else { "“{scene.name}”" }
}

// As in "episode 2" or "episodes 1, 2 and 4".
pub fn episodes(numbers: [Int]) -> Text {
  var words = numbers.sorted().map(number => "{number}")
  last = words.pop() else return "no episodes"
  if words.is_empty() { "episode {last}" } else { "episodes {words.join(", ")} and {last}" }
}

expect episodes([2]) == "episode 2" and episodes([4, 1, 2]) == "episodes 1, 2 and 4"
