import ./brief { Brief }
import ./tests/model
import ./tests/samples { Draft, song }

// C, D, F and E, as two eighths, a quarter and a half.
const motif: List<Tone> = [
  Tone { pitch: 60, ticks: 240 },
  Tone { pitch: 62, ticks: 240 },
  Tone { pitch: 65, ticks: 480 },
  Tone { pitch: 64, ticks: 960 },
]

const no_limits = Limits { low: 0, high: 127, max_leap: 127 }
const whole = Shape { first: 0, last: 3, is_flipped: false }

// Returns each note's pitch and length, or nothing if the variant was rejected.
fn made_by(recipe: Recipe, limits: Limits = no_limits) -> List<(Int, Int)> {
  variants = derive(motif, Scale.major(60), limits)
  variant = variants.first_where(each => each.recipe == recipe) else return []
  variant.notes.map(note => (Int(note.pitch), note.ticks))
}

test "the motif is one of its own variants" {
  expect made_by(Recipe { shape: whole, shift: 0 }) == [(60, 240), (62, 240), (65, 480), (64, 960)]
}

test "a shift moves by steps of the scale" {
  expect made_by(Recipe { shape: whole, shift: 1 }) == [(62, 240), (64, 240), (67, 480), (65, 960)]
}

test "a flip mirrors the motif around its first note" {
  flipped = Recipe { shape: Shape { ..whole, is_flipped: true }, shift: 0 }
  expect made_by(flipped) == [(60, 240), (59, 240), (55, 480), (57, 960)]
}

test "a fragment is the motif's head or its tail" {
  expect made_by(Recipe { shape: Shape { ..whole, last: 1 }, shift: 0 }) == [(60, 240), (62, 240)]
  expect made_by(Recipe { shape: Shape { ..whole, first: 2 }, shift: 0 }) == [(65, 480), (64, 960)]
}

test "a variant may touch the ends of the range, but not leave it" {
  limits = Limits { ..no_limits, low: 60, high: 65 }
  expect made_by(Recipe { shape: whole, shift: 0 }, limits).size == 4
  expect made_by(Recipe { shape: whole, shift: each(-1, 1) }, limits).is_empty()
}

test "a leap is measured in semitones, after the shift" {
  limits = Limits { ..no_limits, max_leap: 3 }
  expect made_by(Recipe { shape: whole, shift: 0 }, limits).size == 4   // From D to F.
  expect made_by(Recipe { shape: whole, shift: 2 }, limits).is_empty()  // From F to A.
}

test "the limits apply to the decorated variant" {
  passing = Recipe { shape: whole, shift: 0, ornament: :passing }
  expect made_by(passing, Limits { ..no_limits, max_leap: 2 })
    == [(60, 240), (62, 120), (64, 120), (65, 480), (64, 960)]

  // The run starts by leaping from C to E.
  expect made_by(Recipe { ..passing, ornament: :running }, Limits { ..no_limits, max_leap: 3 })
    .is_empty()
}

fn expect_models_variants(brief: Brief) {
  derived = Material.new(brief.motif, brief.scale, brief.limits).variants
    .map(variant => model.Variant {
      recipe: variant.recipe,
      sound: variant.notes.map(note => (Int(note.pitch), note.ticks)),
    })

  expected = model.variants_of(brief)
  expect derived.size == expected.size and Set.of(derived) == Set.of(expected)
}

test "a variant is derived exactly when it keeps within the limits" (draft: Draft) {
  expect_models_variants(draft.brief())
}

test "variants reach both ends of MIDI's range, wherever the motif is" {
  lowest: Pitch = each(0, 60, 120)
  expect_models_variants(Brief {
    ..song(),
    motif: [7, 0, 4].map(above => Tone { pitch: lowest + above, ticks: 480 }),
    scale: Scale.pentatonic(0),
    limits: Limits { low: 0, high: 127, max_leap: each(7, 127) },
  })
}
