import motifs { Brief, Limits, Melody, Note, Tone, fresh, quote, repeat }
import ./oracle { expect_lawful }
import ./samples { with_plan }

// Phrases 2 and 3 come from phrase 1, phrases 5 and 6 from 3, and phrase 4 from 0.
fn family() -> Melody {
  plan = [
    fresh(8, 62),
    fresh(8, 67),
    repeat(1),
    quote(1, 8, 64),
    quote(0, 8, 60),
    repeat(3),
    quote(5, 8, 60),
  ]
  Melody.grow(with_plan(plan), 1)
}

fn sound_of(notes: [Note]) -> List<(Int, Int)> { notes.map(note => (Int(note.pitch), note.ticks)) }

test "regrowing reaches repeats and quotations, and theirs, and nothing else" {
  before = family()
  var melody = copy before
  expect melody.regrow(1, each(0..10)) == [1, 2, 3, 5, 6]
  expect_lawful(melody)
  expect melody.phrases[0] == before.phrases[0] and melody.phrases[4] == before.phrases[4]
}

test "a quotation follows the new version of its source" {
  var melody = family()
  _ = melody.regrow(1, each(0..20))
  opening = melody.phrases[1][0].ancestry.recipe.shape
  expect melody.phrases[each(3, 6)][0].ancestry.recipe.shape == opening
}

test "regrowing a quotation leaves its source alone" {
  var melody = family()
  expect melody.regrow(3, 2) == [3, 5, 6]
}

test "regrowing a repeat regrows its original" {
  var by_repeat = family(), by_original = family()
  expect by_repeat.regrow(2, 7) == by_original.regrow(1, 7) and by_repeat == by_original
}

test "a regrown phrase sounds different, even with the same seed again and again" {
  var melody = family()
  phrase = each(0..7)
  for _ in 0..5 {
    before = sound_of(melody.phrases[phrase])
    _ = melody.regrow(phrase, 1)
    expect sound_of(melody.phrases[phrase]) != before
  }
}

// A motif of one pitch sounds the same flipped, so there are other recipes, but no other phrase.
test "a phrase with no alternative is refused, and nothing changes" {
  brief = Brief {
    ..with_plan([fresh(1, 60), repeat(0)]),
    motif: [Tone { pitch: 60, ticks: 480 }],
    limits: Limits { low: 60, high: 60, max_leap: 0 },
  }

  var melody = Melody.grow(brief, 1)
  expect melody.regrow(1, 2) fails :no_alternative(1)
  expect melody == Melody.grow(brief, 1)
}

test "a phrase that isn't there is refused" {
  var melody = family()
  phrase = each(-1, 7)
  expect melody.regrow(phrase, 1) fails :no_such_phrase(_)
}
