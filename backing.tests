import ./harmony { Chord, Harmony }

test "bar lines are counted wherever the phrase is heard, but not at a figure's edges" {
  // They fall on beats 0 and 3 of the first hearing, and 2 and 5 of the second.
  waltz = Backing.new(Chart.new(Harmony { beats_per_bar: 3 }), Scale.major(60), [0, 7], 6)
  expect waltz.bar_lines_between(0, 6) == 3
  expect waltz.bar_lines_between(0, 3) == 1
  expect waltz.bar_lines_between(3, 5) == 0
}

test "a note clashes with a strong beat just if it's sounding as that begins" {
  chart = Chart.new(Harmony { beats_per_bar: 4, chords: [Chord.major(60, 4), Chord.major(67, 4)] })
  backing = Backing.new(chart, Scale.major(60), [0], 8)
  expect backing.clashes(60, 0, 1920).strong == 0 and backing.clashes(60, 0, 1921).strong == 1
  expect backing.clashes(60, 1920, 1921).strong == 1 and backing.clashes(60, 1921, 3840).strong == 0
}

test "a wrong third counts for each tick that it sounds, wherever the phrase is heard" {
  // E major falls on beats 2 and 3 of the first hearing, and 1 and 2 of the second.
  chart = Chart.new(Harmony { beats_per_bar: 4, chords: [Chord.major(60, 2), Chord.major(64, 2)] })
  backing = Backing.new(chart, Scale.major(60), [0, 5], 4)
  expect backing.wrong_ticks(67, 0, 480) == 0 and backing.wrong_ticks(67, 0, 481) == 1
  expect backing.wrong_ticks(55, 1000, 1010) == 20 and backing.wrong_ticks(79, 0, 1920) == 1920
  expect backing.wrong_ticks(65, 0, 1920) == 0
}
