import ./brief { Outline }
import ./note { Ancestry }
import ./scale { Pitch, Scale }
import ./variants { Limits, Recipe, Shape }

// Judges phrases of (start, ticks, pitch) against a plan of two beats that end on E, and a repeat.
fn accepts(phrases: [List<(Int, Int, Pitch)>]) -> Bool {
  wanted = Brief {
    motif: [],
    scale: Scale.major(60),
    limits: Limits { low: 60, high: 69, max_leap: 4 },
    plan: [:grown(Outline { beats: 2, ending: 64 }), :repeat(0)],
  }

  recipe = Recipe { shape: Shape { first: 0, last: 0, is_flipped: false }, shift: 0 }
  ancestry = Ancestry {
    motif_note: 0,
    recipe,
    detour: 0,
    grown_in: 0,
    figure_start: 0,
    quoted_from: none,
  }

  are_kept(wanted, phrases.map(notes => notes.map(((start, ticks, pitch)) => Note {
    start,
    ticks,
    pitch,
    velocity: 64,
    ancestry,
  })))
}

fn accepts_twice(notes: [(Int, Int, Pitch)]) -> Bool { accepts([notes.list(), notes.list()]) }

expect accepts_twice([(0, 480, 60), (480, 480, 64)])

test "a phrase that doesn't fill its beats is caught" {
  expect not accepts([[(0, 960, 64)]])
  expect not accepts_twice([])
  expect not accepts_twice([(1, 959, 64)])
  expect not accepts_twice([(0, each(959, 961), 64)])
  expect not accepts_twice([(0, each(479, 481), 60), (480, 480, 64)])
  expect not accepts_twice([(0, 0, 60), (0, 960, 64)])
}

test "a wrong ending, or a note outside the scale or the range, is caught" {
  expect not accepts_twice([(0, 960, 62)])
  expect not accepts_twice([(0, 480, 63), (480, 480, 64)])
  expect not accepts_twice([(0, 240, 60), (240, 240, 59), (480, 240, 62), (720, 240, 64)])
  expect not accepts_twice([(0, 240, 67), (240, 240, 71), (480, 240, 67), (720, 240, 64)])
}

test "a large leap is caught, within a phrase or between two" {
  expect not accepts_twice([(0, 240, 65), (240, 240, 60), (480, 480, 64)])
  expect not accepts_twice([(0, 480, 69), (480, 240, 67), (720, 240, 64)])
}
