// Judges whether a phrase took the best of the model's ways to fill it: one that opens as it should
// if any does, and among those, one with the least of wrong thirds. opening.tests and thirds.tests
// each try that on briefs that suit their rule.

import motifs { Brief, Melody, Recipe, Shape }
import ./model { Sound, original_of, sound_of, ways_to_fill }
import ./samples { another_ending }

// Whether a phrase may open with this recipe: the first with the motif as it was given, and a
// quotation with the shape that its source now opens with.
fn is_right_opening(melody: Melody, phrase: Int, opening: Recipe) -> Bool {
  if model.outline_of(melody.brief, phrase).quotes is some(source) {
    return opening.shape == melody.phrases[source][0].ancestry.recipe.shape
  }

  whole = Shape { first: 0, last: melody.brief.motif.size - 1, is_flipped: false }
  phrase > 0 or opening == Recipe { shape: whole, shift: 0, ornament: :plain }
}

// `ruled_out` is how the phrase sounded before, if it had to change.
fn expect_best_way(melody: Melody, phrase: Int, ruled_out: Sound = []) {
  :grown(outline) = melody.brief.plan[phrase] else return
  ways = ways_to_fill(melody.brief, phrase).filter(way => way.sound != ruled_out)
  has_way = ways.any(way => is_right_opening(melody, phrase, way.opening))
  ancestry = melody.phrases[phrase][0].ancestry
  expect is_right_opening(melody, phrase, ancestry.recipe) == has_way
  expect ancestry.quoted_from == if has_way { outline.quotes } else { none }

  rivals = ways.filter(way => is_right_opening(melody, phrase, way.opening) == has_way)
  expect model.wrong_ticks_of(melody.brief, phrase, sound_of(melody.phrases[phrase]))
    == rivals.map(way => way.wrong_ticks).min()
}

// Grows a melody, regrows each of these phrases in turn, and then gives each a new ending.
pub fn expect_best_ways(brief: Brief, seed: Int, asked: [Int]) {
  var melody = Melody.grow(brief, seed) catch :nothing_fits(_) { return }
  for phrase in 0..brief.plan.size { expect_best_way(melody, phrase) }

  for phrase in asked {
    before = sound_of(melody.phrases[phrase])
    regrown = melody.regrow(phrase, seed) catch :no_alternative(_) { continue }
    for each in regrown {
      expect_best_way(melody, each, if each == original_of(brief, phrase) { before } else { [] })
    }
  }

  for phrase in asked {
    ending = another_ending(melody.brief, phrase)
    listed = melody.change_ending(phrase, ending, seed) catch :nothing_fits(_)
        | :next_too_far(_, _) {
      continue
    }

    for each in listed { expect_best_way(melody, each) }
  }
}

// Each picks a phrase of a drawn brief.
pub type Picks = List<u8> where it.size <= 4
