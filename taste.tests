// These say which of two choices is preferred, and leave the weights free to be tuned.

import ./chart { Chart }
import ./harmony { Chord, Harmony }
import ./tests/samples { song }
import ./variants { VariantNote }

const whole = Shape { first: 0, last: 4, is_flipped: false }

fn sample_material() -> Material { Material.new(song().motif, song().scale, song().limits) }

fn steady(levels: [Level]) -> Setting {
  Setting { phrase: 1, levels, home: 64, quoted: none, unlike: [] }
}

// A join depends only on the recipes, and on the pitches that meet.
fn join_cost(semitones: Int, after: Recipe = Recipe { shape: whole, shift: 0 }) -> Int {
  note = VariantNote { start: 0, ticks: beat, pitch: 64, motif_note: 0, detour: 0 }
  material = sample_material()
  Taste.new(material, steady([40]), 1).of_join(
    Variant { recipe: Recipe { shape: whole, shift: 0 }, notes: [note] },
    Variant { recipe: after, notes: [VariantNote { ..note, pitch: 64 + semitones }] },
  )
}

test "a step is the smoothest join, and a leap is worse the larger it is" {
  direction = each(-1, 1)
  expect join_cost(direction * each(1, 2)) < join_cost(direction * each(0, 3))
  for semitones in 3..24 {
    expect join_cost(direction * semitones) < join_cost(direction * (semitones + 1))
  }
}

test "the same shape a step or two away is the best to follow with" {
  sequence = Recipe { shape: whole, shift: each(-2, -1, 1, 2) }
  expect join_cost(2, sequence) < join_cost(2, Recipe { ..sequence, shift: each(-3, 0, 3) })
  expect join_cost(2, sequence)
    < join_cost(2, Recipe { ..sequence, shape: Shape { ..whole, last: 2 } })
}

// Without this preference, chance alone would open about half of the phrases upside down.
test "more often than not, a later phrase would rather open upside down" {
  material = sample_material()
  openings = material.variants.filter(variant => {
    variant.recipe.shape.first == 0
      and variant.recipe.shape.last == whole.last
      and variant.recipe.shift == 3
      and variant.recipe.ornament is :plain
  })

  [upright, flipped] = openings else panic("the whole motif fits either way up")
  expect flipped.recipe.shape.is_flipped and not upright.recipe.shape.is_flipped

  levels = List<Level>.filled(16, 40)
  leanings = List.filled_by(300, seed => {
    taste = Taste.new(material, steady(levels), seed)
    taste.of_opening(Figure { variant: upright, start: 0, beats: 4 })
      - taste.of_opening(Figure { variant: flipped, start: 0, beats: 4 })
  })

  expect leanings.count(leaning => leaning > 0) > leanings.size / 2
  expect leanings.any(leaning => leaning < 0)
}

// What it costs to hold one pitch from the beat `start`, in a phrase that's played over a C chord.
fn clash_cost(pitch: Pitch, start: Int, beats: Int, bar: Int = 4, heard_at: [Int] = [0]) -> Int {
  chart = Chart.new(Harmony { beats_per_bar: bar, chords: [Chord.major(60, bar)] })
  backing = Backing.new(chart, song().scale, heard_at, 8)
  material = sample_material()
  levels = List<Level>.filled(8, 40)
  note = VariantNote { start: 0, ticks: beat, pitch, motif_note: 0, detour: 0 }
  variant = Variant { recipe: Recipe { shape: whole, shift: 0 }, notes: [note] }
  Taste.new(material, Setting { ..steady(levels), backing }, 1)
    .of_clashes(Figure { variant, start, beats })
}

test "a note outside the chord is disliked, and most of all in the middle of a bar" {
  (bar, middle) = each((3, 1), (4, 2), (5, 2), (6, 3))
  for start in 1..bar {
    expect clash_cost(64, start, 1, bar) == 0 and clash_cost(62, start, 1, bar) > 0
    expect start == middle or clash_cost(62, start, 1, bar) < clash_cost(62, middle, 1, bar)
  }
}

test "a long note outside the chord is worse than short ones on the same beats" {
  expect clash_cost(62, 1, 2) > clash_cost(62, 1, 1) + clash_cost(62, 2, 1)
}

test "each hearing of a phrase counts alike, and more of them don't count for more" {
  expect clash_cost(62, 1, 1, heard_at: [0, 8, 16]) == clash_cost(62, 1, 1)
  expect clash_cost(62, 1, 1) < clash_cost(62, 1, 1, heard_at: [0, 9]) < clash_cost(62, 2, 1)
}
