test "bar lines are counted wherever the phrase is heard, but not at a figure's edges" {
  // They fall on beats 0 and 3 of the first hearing, and 2 and 5 of the second.
  waltz = Backing.new(Harmony { beats_per_bar: 3 }, [0, 7], 6)
  expect waltz.bar_lines_between(0, 6) == 3
  expect waltz.bar_lines_between(0, 3) == 1
  expect waltz.bar_lines_between(3, 5) == 0
}
