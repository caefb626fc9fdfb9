// Takes and returns each note as the degree that sounds and its length.
fn played(notes: [(Int, Int)], ornament: Ornament) -> List<(Int, Int)> {
  var sketch = List<Sketched>()
  for motif_note, (degree, ticks) in notes { sketch.push(Sketched { degree, ticks, motif_note }) }
  run = decorated(sketch, ornament) else return []
  run.map(note => (note.degree + note.detour, note.ticks))
}

test "passing notes fill skips, and leave steps alone" {
  expect played([(0, 480), (2, 480), (3, 720), (0, 480)], :passing)
    == [(0, 240), (1, 240), (2, 480), (3, 480), (1, 240), (0, 480)]
}

test "a mordent decorates the longest note" {
  expect played([(0, 480), (2, 960)], :mordent) == [(0, 480), (2, 240), (3, 240), (2, 480)]
}

test "a run leads into every note" {
  expect played([(0, 240), (1, 240), (1, 240), (-2, 240)], :running)
    == [(0, 120), (2, 120), (1, 120), (2, 120), (1, 120), (-1, 120), (-2, 240)]
}

test "sixteenths and triplets aren't decorated" {
  ticks = each(120, 160, 320)
  expect played([(0, ticks), (2, ticks)], each(:passing, :mordent, :running)).is_empty()
}

test "an ornament keeps the length and both end pitches" (
  notes: List<(i8, u8)>,
  ornament: Ornament,
) {
  plain = notes.map(((degree, length)) => (Int(degree), 40 * (Int(length) + 1)))
  run = played(plain, ornament)
  if run.is_empty() { return }
  expect run.sum(note => note.1) == plain.sum(note => note.1) and run.all(note => note.1 > 0)
  expect run[0].0 == plain[0].0 and run[run.size - 1].0 == plain[plain.size - 1].0
}
