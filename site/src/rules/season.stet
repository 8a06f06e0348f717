// A season is the whole document: it's what is saved, undone and exported.
import json { Json }
import ./episode { Episode, Length, Scene }

pub type Season { pub show: Text, pub readonly episodes: List<Episode> }
  // There's at least one episode, and they're numbered from 1, in order.
  claim not @episodes.is_empty()
  claim every index in 0..@episodes.size { @episodes[index].number == index + 1 }

pub Season is Json

pub fn Season.new(show: Str, title: Str, length: Length, scenes: [Scene] = []) -> Season {
  Season { show, episodes: [Episode(1, title, length, scenes: scenes)] }
}

pub fn Season.add_episode(edit self, title: Str, length: Length, scenes: [Scene] = []) {
  @episodes.push(Episode(@episodes.size + 1, title, length, scenes: scenes))
}

// Only the last can go, so that the numbers in each recap go on meaning the same episodes.
pub fn Season.remove_last_episode(edit self) {
  claim @episodes == (old @episodes)[..max(1, old @episodes.size - 1)]

  if @episodes.size > 1 { _ = @episodes.pop() }
}

pub fn Season.has(self, number: Int) -> Bool { 1 <= number <= @episodes.size }

pub fn Season.episode(self, number: Int) -> read Episode {
  require @has(number)
  claim result.number == number

  @episodes[number - 1]
}

// Puts a changed episode back in its place.
pub fn Season.put(edit self, episode: Episode) {
  require @has(episode.number)
  claim @episodes.size == old @episodes.size
  claim every index, now in @episodes {
    now == if index + 1 == episode.number { episode } else { (old @episodes)[index] }
  }

  @episodes[episode.number - 1] = episode
}
