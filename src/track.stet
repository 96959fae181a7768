// Judges a reading by its neighbours along the boat's track.
import ./space { Location }
import ./survey { Reading }
import ./units { Depth }

// A reading that has a fix and a bottom. `depth` is corrected for the draft and the tide.
pub data Echo { reading: Reading, at: Location, depth: Depth }

pub spec fn has_neighbours(echoes: [Echo], index: Int) -> Bool {
  0 < index < echoes.size - 1 and every other in index - 1..=index + 1 {
    (echoes[other].reading.time - echoes[index].reading.time).micros().abs() <= 10_000_000
  }
}

// Returns the echoes just before and after one, if both are recent enough to judge it by.
pub fn neighbours(echoes: [Echo], index: Int) -> (Echo, Echo)? {
  require 0 <= index < echoes.size

  (before, echo, after) = (try echoes.get(index - 1), echoes[index], try echoes.get(index + 1))
  if are_close_in_time(before, echo) and are_close_in_time(echo, after) {
    (before, after)
  } else {
    none
  }
}

fn are_close_in_time(a: Echo, b: Echo) -> Bool {
  a.reading.time - b.reading.time <= 10s and b.reading.time - a.reading.time <= 10s
}

pub fn is_stray(echoes: [Echo], index: Int) -> Bool {
  require 0 <= index < echoes.size

  (before, after) = neighbours(echoes, index) else return false
  at = echoes[index].at
  not at.is_within(50, before.at)
    and not at.is_within(50, after.at)
    and before.at.is_within(50, after.at)
}

// Whether the echo is over `spike` millimetres deeper than both its neighbours.
pub fn is_deeper_than_neighbours(echoes: [Echo], index: Int, spike: Int) -> Bool {
  require 0 <= index < echoes.size

  (before, after) = neighbours(echoes, index) else return false
  echoes[index].depth - max(before.depth, after.depth) > spike
}

// Whether the echo is over `spike` millimetres shallower than both its neighbours.
pub fn is_shallower_than_neighbours(echoes: [Echo], index: Int, spike: Int) -> Bool {
  require 0 <= index < echoes.size

  (before, after) = neighbours(echoes, index) else return false
  min(before.depth, after.depth) - echoes[index].depth > spike
}
