fn octave_from_middle_c(scale: Scale) -> List<Pitch> {
  scale.pitches.filter(pitch => 60 <= pitch < 72)
}

expect octave_from_middle_c(Scale.major(62)) == [61, 62, 64, 66, 67, 69, 71]
expect octave_from_middle_c(Scale.minor(60)) == [60, 62, 63, 65, 67, 68, 70]
expect octave_from_middle_c(Scale.pentatonic(0)) == [60, 62, 64, 67, 69]

test "a scale's notes may be listed in any order and any octave" {
  expect Scale.new(60, [7, -3, 14, 0, 4, 12]) == Scale.pentatonic(60)
}

test "a step up from B is the next octave's C" {
  scale = Scale.major(60)
  degree = scale.degree_of(71) else panic("B is in C major")
  expect scale.pitch_at(degree + 1) == 72
}

test "a scale stops where MIDI's notes do" {
  scale = Scale.major(60)
  expect scale.pitch_at(0) == 0 and scale.pitch_at(scale.degree_count() - 1) == 127
  expect scale.pitch_at(-1) is none and scale.pitch_at(scale.degree_count()) is none
}

test "a pitch's degree leads back to it" (tonic: Pitch, semitones: List<Int>, pitch: Pitch) {
  scale = Scale.new(tonic, semitones)
  if scale.degree_of(pitch) is some(degree) {
    expect scale.pitch_at(degree) == pitch
  } else {
    expect not scale.has(pitch)
  }
}
