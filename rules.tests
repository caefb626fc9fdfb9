import ./beats { Ticks }
import ./brief { Outline }
import ./harmony { Chord, Harmony }
import ./note { Ancestry }
import ./scale { Pitch, Scale }
import ./variants { Limits, Recipe, Shape, Tone }

// Judges phrases of (start, ticks, pitch) against a plan of two beats that end on E, and a repeat.
// All of their notes come from a motif of one note.
fn accepts(
  phrases: [List<(Int, Int, Pitch)>],
  motif_ticks: Ticks = 480,
  harmony: Harmony? = none,
) -> Bool {
  wanted = Brief {
    motif: [Tone { pitch: 60, ticks: motif_ticks }],
    scale: Scale.major(60),
    limits: Limits { low: 60, high: 69, max_leap: 4 },
    plan: [:grown(Outline { beats: 2, ending: 64 }), :repeat(0)],
    harmony,
  }

  recipe = Recipe { shape: Shape { first: 0, last: 0, is_flipped: false }, shift: 0 }
  ancestry = Ancestry {
    motif_note: 0,
    recipe,
    detour: 0,
    grown_in: 0,
    figure_start: 0,
    quoted_from: none,
  }

  are_kept(wanted, phrases.map(notes => notes.map(((start, ticks, pitch)) => Note {
    start,
    ticks,
    pitch,
    velocity: 64,
    ancestry,
  })))
}

fn accepts_twice(notes: [(Int, Int, Pitch)], motif_ticks: Ticks = 480) -> Bool {
  accepts([notes.list(), notes.list()], motif_ticks)
}

expect accepts_twice([(0, 480, 60), (480, 480, 64)])

test "a phrase that doesn't fill its beats is caught" {
  expect not accepts([[(0, 960, 64)]])
  expect not accepts_twice([])
  expect not accepts_twice([(1, 959, 64)])
  expect not accepts_twice([(0, each(959, 961), 64)])
  expect not accepts_twice([(0, each(479, 481), 60), (480, 480, 64)])
  expect not accepts_twice([(0, 0, 60), (0, 960, 64)])
}

test "a wrong ending, or a note outside the scale or the range, is caught" {
  expect not accepts_twice([(0, 960, 62)])
  expect not accepts_twice([(0, 480, 63), (480, 480, 64)])
  expect not accepts_twice([(0, 240, 60), (240, 240, 59), (480, 240, 62), (720, 240, 64)])
  expect not accepts_twice([(0, 240, 67), (240, 240, 71), (480, 240, 67), (720, 240, 64)])
}

test "a large leap is caught, within a phrase or between two" {
  expect not accepts_twice([(0, 240, 65), (240, 240, 60), (480, 480, 64)])
  expect not accepts_twice([(0, 480, 69), (480, 240, 67), (720, 240, 64)])
}

test "a note that's shorter than both a sixteenth and the motif's note is caught" {
  expect accepts_twice([(0, 840, 60), (840, 120, 64)])
  expect not accepts_twice([(0, 841, 60), (841, 119, 64)])
  expect not accepts_twice([(0, 119, 60), (119, 841, 64)])
  expect accepts_twice([(0, 60, 60), (60, 900, 64)], motif_ticks: 60)
  expect not accepts_twice([(0, 60, 60), (60, 900, 64)], motif_ticks: 61)
}

test "a last note that's shorter than a sixteenth is caught, however short the motif's is" {
  expect accepts_twice([(0, 840, 60), (840, 120, 64)], motif_ticks: 60)
  expect not accepts_twice([(0, 841, 60), (841, 119, 64)], motif_ticks: 60)
}

fn accepts_over(harmony: Harmony, notes: [(Int, Int, Pitch)]) -> Bool {
  accepts([notes.list(), notes.list()], harmony: harmony)
}

test "a note outside the chord is caught if it's struck on a strong beat, or held into one" {
  harmony = each(
    Harmony { beats_per_bar: 1, chords: [Chord.major(60, 4)] },
    Harmony { beats_per_bar: 4, chords: [Chord.major(60, 1)] },
  )
  expect accepts_over(harmony, [(0, 240, 60), (240, 240, 62), (480, 480, 64)])
  expect accepts_over(harmony, [(0, 481, 60), (481, 239, 62), (720, 240, 64)])
  expect not accepts_over(harmony, [(0, 480, 60), (480, 240, 62), (720, 240, 64)])
  expect not accepts_over(harmony, [(0, 240, 60), (240, 241, 62), (481, 479, 64)])
}

test "a note that clashes only in the repeat is caught" {
  notes: List<(Int, Int, Pitch)> = [(0, 480, 60), (480, 240, 62), (720, 240, 64)]
  expect accepts_over(Harmony { beats_per_bar: 4, chords: [Chord.major(60, 4)] }, notes)
  expect not accepts_over(Harmony { beats_per_bar: 3, chords: [Chord.major(60, 4)] }, notes)
}
