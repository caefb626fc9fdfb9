import ./note { Ancestry }
import ./scale { Scale }
import ./variants { Limits, Tone }

// Prefers few figures and small joins.
type Smooth {}

Smooth is Costs {
  fn of_figure(self, _figure: Figure) -> Cost { Cost { dislike: 100 } }
  fn of_entry(self, heard: Pitch, opening: Variant) -> Int { (opening.first_pitch() - heard).abs() }
  fn of_join(self, before: Variant, after: Variant) -> Int {
    (after.first_pitch() - before.last_note().pitch).abs()
  }
}

fn quarters(pitches: [Pitch], max_leap: Size) -> Material {
  motif = pitches.map(pitch => Tone { pitch, ticks: beat })
  Material.new(motif, Scale.major(60), Limits { low: 60, high: 72, max_leap })
}

test "a phrase is filled up to its ending" {
  material = quarters([60, 62, 64], 2)
  figures = cheapest(material, Goal { beats: 5, ending: 69, follows: [60] }, Smooth {})
    else panic("it fits")
  pitches = figures.flat_map(figure => figure.variant.notes.map(note => note.pitch))
  expect pitches[0] <= 62 and pitches.last() == 69
  expect figures[0].start == 0 and figures.sum(figure => figure.beats) == 5
}

test "an ending that's too far away isn't reached" {
  material = quarters([60, 62, 64], 2)
  expect cheapest(material, Goal { beats: 1, ending: 72, follows: [60] }, Smooth {}) is none
}

test "a phrase has to be able to follow each of the notes that it's played after" {
  material = quarters([60, 62, 64], 2)
  expect cheapest(material, Goal { beats: 8, ending: 60, follows: [60, 64] }, Smooth {}) is not none
  expect cheapest(material, Goal { beats: 8, ending: 60, follows: [60, 65] }, Smooth {}) is none
}

test "a motif whose only leap is too large isn't replaced by single notes" {
  expect cheapest(quarters([60, 72], 5), Goal { beats: 16, ending: 60 }, Smooth {}) is none
}

// Whether C and D, as quarter notes from beat 1, are heard in a phrase of (ticks, pitch).
fn has_c_and_d(sound: [(Int, Pitch)]) -> Bool {
  material = quarters([60, 62], 2)
  variant = material.variants[0]
  ancestry = Ancestry {
    motif_note: 0,
    recipe: variant.recipe,
    detour: 0,
    grown_in: 0,
    figure_start: 0,
    quoted_from: none,
  }

  var phrase = List<Note>(), start = 0
  for (ticks, pitch) in sound {
    phrase.push(Note { start, ticks, pitch, velocity: 64, ancestry })
    start += ticks
  }

  Figure { variant, start: 1, beats: 2 }.is_heard_in(phrase)
}

test "a figure is heard only where both its pitches and its rhythm are" {
  expect has_c_and_d([(480, 64), (480, 60), (480, 62), (480, 64)])
  expect not has_c_and_d([(480, 64), (480, 60), (480, 64), (480, 64)])
  expect not has_c_and_d([(480, 64), (240, 60), (720, 62), (480, 64)])
  expect not has_c_and_d([(480, 64), (480, 60), (960, 62)])
  expect not has_c_and_d([(480, 64), (480, 60), (240, 62), (240, 62)])
  expect not has_c_and_d([])
}

// Tries every run of variants. `heard` is the pitch before, and `ticks_left` is what's left to
// fill.
fn can_be_filled(material: Material, heard: Int, ticks_left: Int, ending: Int) -> Bool {
  material.variants.any(variant => {
    last = variant.notes[variant.notes.size - 1]
    if (variant.notes[0].pitch - heard).abs() > material.limits.max_leap { return false }
    if last.start >= ticks_left { return false }

    ticks_after = ticks_left - (last.start + last.ticks).round_up(480)
    if last.pitch == ending and ticks_after <= 4 * 480 { return true }
    variant.notes[0].motif_note != last.motif_note
      and can_be_filled(material, last.pitch, ticks_after, ending)
  })
}

test "a phrase is found exactly when trying every run finds one" {
  material = quarters([60, each(60, 64, 67), each(62, 72)], each(1, 2, 4))
  for beats in 1..=7 {
    for ending in [60, 65, 71] {
      found = cheapest(material, Goal { beats, ending, follows: [62] }, Smooth {})
      expect (found is not none) == can_be_filled(material, 62, beats * 480, ending)
    }
  }
}

// Tries every run of variants, as `can_be_filled` does, and returns the least that Smooth makes one
// cost. `heard` has each pitch that may come just before, and `known` remembers earlier answers.
fn least_cost(
  material: Material,
  heard: List<Pitch>,
  ticks_left: Int,
  ending: Int,
  edit known: Map<(List<Pitch>, Int), Int?>,
) -> Int? {
  if known.has((heard, ticks_left)) { return known[(heard, ticks_left)] }

  var costs = List<Int>()
  for variant in material.variants {
    last = variant.notes[variant.notes.size - 1]
    joins = heard.map(pitch => (variant.notes[0].pitch - pitch).abs())
    if joins.any(join => join > material.limits.max_leap) or last.start >= ticks_left { continue }

    ticks_after = ticks_left - (last.start + last.ticks).round_up(480)
    if last.pitch == ending and ticks_after <= 4 * 480 { costs.push(100 + joins.sum()) }
    if variant.notes[0].motif_note != last.motif_note
        and least_cost(material, [last.pitch], ticks_after, ending, edit known) is some(rest) {
      costs.push(100 + joins.sum() + rest)
    }
  }

  known[(heard, ticks_left)] = costs.min()
  costs.min()
}

fn expect_smoothest(material: Material, goal: Goal) {
  var known = Map<(List<Pitch>, Int), Int?>()
  expect cheapest(material, goal, Smooth {}).map(figures => cost_of(goal.follows, figures))
    == least_cost(material, goal.follows, goal.beats * 480, goal.ending, edit known)
}

test "the phrase that's found is the smoothest of all that fit" {
  material = quarters([60, each(60, 64, 67)], each(2, 4, 7))
  for beats in [7, 9, 16] {
    for ending in [60, 65, 71] { expect_smoothest(material, Goal { beats, ending }) }
  }
}

type Step = Int where 0 <= it <= 7
type Places = List<Step> where it.size <= 3

test "every join that's heard counts, wherever the phrase is played" (
  second: Step,
  ending: Step,
  length: Step,
  places: Places,
) {
  octave: [Pitch; 8] = [60, 62, 64, 65, 67, 69, 71, 72]
  expect_smoothest(quarters([60, octave[second]], 9), Goal {
    beats: length + 1,
    ending: octave[ending],
    follows: places.map(step => octave[step]),
  })
}

// Counts every semitone that's crossed on the way into a figure.
fn cost_of(follows: [Pitch], figures: [Figure]) -> Int {
  var cost = 100 * figures.size
  for pitch in follows { cost += (figures[0].variant.first_pitch() - pitch).abs() }
  for i in 1..figures.size {
    cost += Smooth {}.of_join(figures[i - 1].variant, figures[i].variant)
  }

  cost
}
