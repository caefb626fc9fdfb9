fn notes_from_middle_c(chord: Chord) -> List<Int> {
  List.filled_by(12, i => 60 + i).filter(pitch => chord.has(pitch))
}

test "a triad has its notes in every octave" {
  expect notes_from_middle_c(Chord.major(each(4, 64, 124), 4)) == [64, 68, 71]
  expect notes_from_middle_c(Chord.minor(each(9, 57, 69), 4)) == [60, 64, 69]
}

test "a chord has just the notes that are listed, however far they are from its root" {
  expect notes_from_middle_c(Chord { root: 67, semitones: [14, -2], beats: 1 }) == [65, 69]
  expect notes_from_middle_c(Chord { root: 67, semitones: [], beats: 1 }).is_empty()

  farthest = Chord { root: 127, semitones: [Int.min_value(), Int.max_value()], beats: 1 }
  expect notes_from_middle_c(farthest) == [62, 71]
}

fn wrong_thirds_in_c_major(root: Pitch, semitones: List<Int>) -> List<Int> {
  chord = Chord { root, semitones, beats: 4 }
  List.filled_by(12, i => 60 + i).filter(pitch => chord.is_wrong_third(pitch, Scale.major(60)))
}

test "a chord has a wrong third if it has just the other one, and that's outside the scale" {
  expect wrong_thirds_in_c_major(each(4, 64, 124), [0, each(4, 16, -8), 7]) == [67]
  expect wrong_thirds_in_c_major(each(5, 125), [3]) == [69]
  expect wrong_thirds_in_c_major(64, each([0, 3, 7], [0, 3, 4], [0, 5, 7])).is_empty()
  expect wrong_thirds_in_c_major(each(60, 70), [0, 4, 7, 10]).is_empty()
}
