// Regrowing a phrase makes it sound different, and reaches just what is made from it.

import motifs { Brief, EditError, Limits, Melody, Tone, fresh, repeat }
import ./model { has_alternative, sound_of }
import ./oracle { expect_lawful }
import ./samples { cramped_briefs, cramped_briefs_over_chords, family, with_plan }

test "regrowing reaches repeats and quotations, and theirs, and nothing else" {
  before = family()
  var melody = copy before
  expect melody.regrow(1, each(0..10)) == [1, 2, 3, 5, 6]
  expect_lawful(melody)
  expect melody.phrases[0] == before.phrases[0] and melody.phrases[4] == before.phrases[4]
}

test "a quotation follows the new version of its source" {
  var melody = family()
  _ = melody.regrow(1, each(0..20))
  opening = melody.phrases[1][0].ancestry.recipe.shape
  expect melody.phrases[each(3, 6)][0].ancestry.recipe.shape == opening
}

test "regrowing a quotation leaves its source alone" {
  var melody = family()
  expect melody.regrow(3, 2) == [3, 5, 6]
}

test "regrowing a repeat regrows its original" {
  var by_repeat = family(), by_original = family()
  expect by_repeat.regrow(2, 7) == by_original.regrow(1, 7) and by_repeat == by_original
}

test "a regrown phrase sounds different, even with the same seed again and again" {
  var melody = family()
  phrase = each(0..7)
  for _ in 0..5 {
    before = sound_of(melody.phrases[phrase])
    _ = melody.regrow(phrase, 1)
    expect sound_of(melody.phrases[phrase]) != before
  }
}

test "a regrowth changes more than a note or two, even with the seed that grew the phrase" {
  var kept = 0, total = 0
  for seed in 0..20 {
    before = Melody.grow(with_plan([fresh(4, 64), fresh(32, 60)]), seed)
    var melody = copy before
    _ = melody.regrow(1, seed)
    heard = before.phrases[1].map(note => (note.start, note.ticks, note.pitch))
    kept += melody.phrases[1].count(note => heard.has((note.start, note.ticks, note.pitch)))
    total += melody.phrases[1].size
  }

  expect 4 * kept < total
}

// A motif of one pitch sounds the same flipped, so there are other recipes, but no other phrase.
test "a phrase with no alternative is refused, and nothing changes" {
  brief = Brief {
    ..with_plan([fresh(1, 60), repeat(0)]),
    motif: [Tone { pitch: 60, ticks: 480 }],
    limits: Limits { low: 60, high: 60, max_leap: 0 },
  }

  var melody = Melody.grow(brief, 1)
  expect melody.regrow(1, 2) fails :no_alternative(1)
  expect melody == Melody.grow(brief, 1)
}

test "in a cramped brief, a regrowth is refused just when nothing else fits" {
  set_time_limit(120s)
  expect_true_refusals(cramped_briefs())
}

test "in a cramped brief over a harmony, a regrowth is refused just when nothing else fits" {
  set_time_limit(120s)
  expect_true_refusals(cramped_briefs_over_chords())
}

fn expect_true_refusals(briefs: [Brief]) {
  var refusals = 0, successes = 0
  for seed, brief in briefs {
    var melody = Melody.grow(brief, seed) catch :nothing_fits(_) { continue }
    for phrase in [0, 0, 1, 1] {
      before = copy melody
      if has_alternative(before, phrase) {
        _ = melody.regrow(phrase, seed)
        expect sound_of(melody.phrases[phrase]) != sound_of(before.phrases[phrase])
        successes += 1
      } else {
        expect melody.regrow(phrase, seed) fails :no_alternative(_)
        refusals += 1
      }
    }
  }

  expect refusals >= 100 and successes >= 100
}

test "a phrase that isn't there is refused" {
  var melody = family()
  phrase = each(-1, 7)
  expect melody.regrow(phrase, 1) fails :no_such_phrase(_)
  expect melody.lock(phrase) fails :no_such_phrase(_)
  expect melody.unlock(phrase) fails :no_such_phrase(_)
}

test "a refusal says what's wrong" {
  expect "{EditError.no_such_phrase(9)}" == "there's no phrase 9"
  expect "{EditError.locked(1)}" == "phrase 1 is locked, or is identical to one that is"
  expect "{EditError.no_alternative(2)}" == "nothing else fits in place of phrase 2"
}
