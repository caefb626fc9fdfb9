test "a beat is strong where a bar or a chord starts, and the chords go round" {
  chart = Chart.new(Harmony { beats_per_bar: 4, chords: [Chord.major(60, 3), Chord.major(67, 2)] })
  footings = List.filled_by(12, at => chart.on(at) else panic("there are chords"))
  expect footings.map(footing => Int(footing.chord)) == [0, 0, 0, 1, 1, 0, 0, 0, 1, 1, 0, 0]
  expect List.filled_by(12, at => at).filter(at => footings[at].is_strong) == [0, 3, 4, 5, 8, 10]
}

expect Chart.new(Harmony { beats_per_bar: 4 }).on(0) is none
