// Pitches, and the scales that a motif moves along.

// A MIDI note number. Middle C is 60, and each semitone adds 1.
pub type Pitch = Int where 0 <= it <= 127

// Every pitch of a scale, in all octaves, from the lowest up. A pitch's place in that order is its
// degree, so moving a note by a step of the scale adds 1 to its degree.
pub type Scale { pitches: List<Pitch> }
  claim every i in 1..@pitches.size { @pitches[i - 1] < @pitches[i] }

Scale is Equal

// Returns the scale whose notes are these numbers of semitones above the tonic, in every octave.
pub fn Scale.new(tonic: Pitch, semitones: [Int]) -> Scale {
  claim every pitch: Pitch { result.has(pitch) == is_listed(tonic, semitones, pitch) }

  var pitches = List<Pitch>()
  for pitch in 0..128 {
    invariant every other: Pitch {
      pitches.has(other) == (other < pitch and is_listed(tonic, semitones, other))
    }

    above_tonic = (pitch - tonic).floor_mod(12)
    if semitones.any(each => each.floor_mod(12) == above_tonic) { pitches.push(pitch) }
  }

  Scale { pitches }
}

// Whether a pitch is a whole number of octaves from one of the listed notes.
pub spec fn is_listed(tonic: Int, semitones: [Int], pitch: Int) -> Bool {
  any above in semitones { (pitch - tonic - above) % 12 == 0 }
}

pub fn Scale.major(tonic: Pitch) -> Scale { Scale.new(tonic, [0, 2, 4, 5, 7, 9, 11]) }
pub fn Scale.minor(tonic: Pitch) -> Scale { Scale.new(tonic, [0, 2, 3, 5, 7, 8, 10]) }
pub fn Scale.pentatonic(tonic: Pitch) -> Scale { Scale.new(tonic, [0, 2, 4, 7, 9]) }

pub fn Scale.has(self, pitch: Pitch) -> Bool { @pitches.has(pitch) }

// Returns none for a pitch that isn't in the scale.
pub fn Scale.degree_of(self, pitch: Pitch) -> Size? {
  claim (result is not none) == @has(pitch)
  claim if result is some(degree) { degree == @pitches.count(other => other < pitch) }

  @pitches.find(pitch)
}

// Returns none for a degree that's below or above all of MIDI's notes.
pub fn Scale.pitch_at(self, degree: Int) -> Pitch? {
  claim if result is some(pitch) { @degree_of(pitch) is some(found) and found == degree }

  try @pitches.get(degree)
}

pub fn Scale.degree_count(self) -> Size { @pitches.size }
