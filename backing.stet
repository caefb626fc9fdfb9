// What one phrase is played over, taking in every place where it's heard.
//
// The search asks about each variant on each beat. So the answers are kept as running totals, and
// cost the same however long a note is and however often the phrase is repeated.

import ./beats { Beats, beat }
import ./harmony { Harmony }

pub type Backing {
  pub readonly hearings: Size,
  beats_per_bar: Beats,
  first_start: Int,
  bar_lines_before: List<Int>,  // For each beat of the phrase, and for its end.
}

// `heard_at` has each beat of the melody on which the phrase starts, in order.
pub fn Backing.new(given: Harmony, heard_at: [Int], beats: Beats) -> Backing {
  require heard_at.size >= 1

  var bar_lines_before: List<Int> = [0]
  for at in 0..beats {
    bar_lines = heard_at.count(start => (start + at) % given.beats_per_bar == 0)
    bar_lines_before.push(bar_lines_before[at] + bar_lines)
  }

  Backing {
    hearings: heard_at.size,
    beats_per_bar: given.beats_per_bar,
    first_start: heard_at[0],
    bar_lines_before,
  }
}

// Whether a bar begins on this tick of the phrase. Only the first hearing counts, since a repeat
// has to have the same accents.
pub fn Backing.begins_bar(self, tick: Int) -> Bool {
  (@first_start * beat + tick) % (@beats_per_bar * beat) == 0
}

// The bar lines that fall strictly between two beats of the phrase, over all of its hearings.
pub fn Backing.bar_lines_between(self, start: Int, end: Int) -> Int {
  @bar_lines_before[end] - @bar_lines_before[start + 1]
}
