// The bars and chords that a melody is played over.

import ./beats { Beats, beat }
import ./scale { Pitch, Scale }

// A chord's notes are these numbers of semitones above its root, in every octave.
pub data Chord { root: Pitch, semitones: List<Int>, beats: Beats }

pub fn Chord.major(root: Pitch, beats: Beats) -> Chord {
  Chord { root, semitones: [0, 4, 7], beats }
}

pub fn Chord.minor(root: Pitch, beats: Beats) -> Chord {
  Chord { root, semitones: [0, 3, 7], beats }
}

// Bars and chords both run from the melody's first beat. When the chords run out, they start again.
pub data Harmony { beats_per_bar: Beats, chords: List<Chord> = [] }

// A chord in its place in a melody. `start` and `ticks` are both in ticks.
pub data HeardChord { start: Int, ticks: Int, root: Pitch, semitones: List<Int> }

pub fn Chord.has(self, pitch: Pitch) -> Bool {
  claim result == scale.is_listed(@root, @semitones, pitch)

  above_root = (pitch - @root).floor_mod(12)
  @semitones.any(each => each.floor_mod(12) == above_root)
}

pub fn Chord.has_note_in(self, key: Scale) -> Bool {
  claim result == shares_note(self, key)

  any pitch in 0..128 { @has(pitch) and key.has(pitch) }
}

// Whether a pitch would be minor against this major chord, or major against this minor one, whose
// own third is outside the scale.
pub fn Chord.is_wrong_third(self, pitch: Pitch, key: Scale) -> Bool {
  other_third = match (pitch - @root).floor_mod(12) {
    3 => (@root + 4) % 12
    4 => (@root + 3) % 12
    else => return false
  }

  @has(other_third) and not @has(pitch) and not key.has(other_third)
}

// Returns the chords that accompany a melody which ends on the tick `end`.
pub fn Harmony.heard_until(self, end: Int) -> List<HeardChord> {
  require end >= 0
  claim if @chords.is_empty() { result.is_empty() } else { are_heard(result, @chords, end) }

  if @chords.is_empty() { return [] }

  var heard = List<HeardChord>(), start = 0
  while start < end {
    chord = @chords[heard.size % @chords.size]
    ticks = min(chord.beats * beat, end - start)
    heard.push(HeardChord { start, ticks, root: chord.root, semitones: chord.semitones })
    start += ticks
  }

  heard
}

// The claims are written in terms of these definitions, which are never compiled.

pub spec fn shares_note(chord: Chord, key: Scale) -> Bool {
  any pitch in 0..128 {
    scale.is_listed(chord.root, chord.semitones, pitch) and key.has(pitch)
  }
}

// Whether `heard` goes round and round the chords from tick 0, and is cut at `end`.
pub spec fn are_heard(heard: [HeardChord], chords: [Chord], end: Int) -> Bool {
  chords.size > 0 and end_of(heard, heard.size) == end and every i, each in heard {
    chord = chords[i % chords.size]
    each.root == chord.root
      and each.semitones == chord.semitones
      and each.start == end_of(heard, i)
      and each.start < end
      and each.ticks == min(chord.beats * 480, end - each.start)
  }
}

// The tick by which this many chords have been heard.
spec fn end_of(heard: [HeardChord], count: Int) -> Int {
  if heard.get(count - 1) is some(last) { last.start + last.ticks } else { 0 }
}
