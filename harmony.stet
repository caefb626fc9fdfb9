// The bars and chords that a melody is played over.

import ./beats { Beats }
import ./scale { Pitch, Scale }

// A chord's notes are these numbers of semitones above its root, in every octave.
pub data Chord { root: Pitch, semitones: List<Int>, beats: Beats }

pub fn Chord.major(root: Pitch, beats: Beats) -> Chord {
  Chord { root, semitones: [0, 4, 7], beats }
}

pub fn Chord.minor(root: Pitch, beats: Beats) -> Chord {
  Chord { root, semitones: [0, 3, 7], beats }
}

// Bars and chords both run from the melody's first beat. When the chords run out, they start again.
pub data Harmony { beats_per_bar: Beats, chords: List<Chord> = [] }

pub fn Chord.has(self, pitch: Pitch) -> Bool {
  claim result == scale.is_listed(@root, @semitones, pitch)

  above_root = (pitch - @root).floor_mod(12)
  @semitones.any(each => each.floor_mod(12) == above_root)
}

pub fn Chord.has_note_in(self, key: Scale) -> Bool {
  claim result == shares_note(self, key)

  any pitch in 0..128 { @has(pitch) and key.has(pitch) }
}

// The claims are written in terms of these definitions, which are never compiled.

pub spec fn shares_note(chord: Chord, key: Scale) -> Bool {
  any pitch in 0..128 {
    scale.is_listed(chord.root, chord.semitones, pitch) and key.has(pitch)
  }
}
