// The curve of rising and falling intensity.

// From 0, which is calm, to 100, which is the climax.
pub type Level = Int where 0 <= it <= 100

// Returns the level on one of a melody's beats. The curve's points are spread evenly from the first
// beat to the last, and joined by straight lines.
pub fn level_at(points: [Level], beat_number: Int, total_beats: Int) -> Level {
  require points.size >= 1 and 0 <= beat_number < total_beats

  last_beat = total_beats - 1
  if last_beat == 0 { return points[0] }

  progress = beat_number * (points.size - 1)
  passed = progress / last_beat
  beyond = progress % last_beat
  if beyond == 0 { return points[passed] }
  points[passed] + (points[passed + 1] - points[passed]) * beyond / last_beat
}

// The MIDI velocity for a level, which runs from soft to loud.
pub fn velocity(level: Level, is_accented: Bool) -> Int {
  claim 1 <= result <= 127

  44 + level * 2 / 3 + if is_accented { 8 } else { 0 }
}
