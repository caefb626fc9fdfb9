import ./motifs { fresh, repeat }

test "an original has to join wherever it's heard, even as a repeat of a repeat" {
  slots = lay_out([fresh(4, 60), fresh(3, 67), repeat(0), repeat(2)])
  expect slots.map(slot => slot.start) == [0, 4, 7, 11]
  expect slots[0].follows == [67, 60] and slots[1].follows == [60]
  expect slots[0].heard_at == [0, 7, 11] and slots[1].heard_at == [4]
}
