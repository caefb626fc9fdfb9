// What a phrase has to do whenever it has a way to: open as it should, and then avoid wrong thirds.

import motifs { Brief, Limits, Melody, Recipe, Scale, Shape, Tone, fresh, quote }
import ./model { Sound, first_hearing, sound_of, ways_to_fill }
import ./samples {
  BorrowedDraft, ChordedDraft, Draft, OddDraft, another_ending, cramped_briefs,
  cramped_briefs_over_borrowed_chords, cramped_briefs_over_chords, song, with_plan,
}

// Whether a phrase may open with this recipe: the first with the motif as it was given, and a
// quotation with the shape that its source now opens with.
fn is_due(melody: Melody, phrase: Int, opening: Recipe) -> Bool {
  if model.outline_of(melody.brief, phrase).quotes is some(source) {
    return opening.shape == melody.phrases[source][0].ancestry.recipe.shape
  }

  whole = Shape { first: 0, last: melody.brief.motif.size - 1, is_flipped: false }
  phrase > 0 or opening == Recipe { shape: whole, shift: 0, ornament: :plain }
}

// `ruled_out` is how the phrase sounded before, if it had to change.
fn expect_best_way(melody: Melody, phrase: Int, ruled_out: Sound = []) {
  :grown(outline) = melody.brief.plan[phrase] else return
  ways = ways_to_fill(melody.brief, phrase).filter(way => way.sound != ruled_out)
  has_way = ways.any(way => is_due(melody, phrase, way.opening))
  ancestry = melody.phrases[phrase][0].ancestry
  expect is_due(melody, phrase, ancestry.recipe) == has_way
  expect ancestry.quoted_from == if has_way { outline.quotes } else { none }

  rivals = ways.filter(way => is_due(melody, phrase, way.opening) == has_way)
  expect model.wrong_ticks_of(melody.brief, phrase, sound_of(melody.phrases[phrase]))
    == rivals.map(way => way.wrong_ticks).min()
}

// Grows a melody, regrows each of these phrases in turn, and then gives each a new ending.
fn expect_best_ways(brief: Brief, seed: Int, asked: [Int]) {
  var melody = Melody.grow(brief, seed) catch :nothing_fits(_) { return }
  for phrase in 0..brief.plan.size { expect_best_way(melody, phrase) }

  for phrase in asked {
    before = sound_of(melody.phrases[phrase])
    regrown = melody.regrow(phrase, seed) catch :no_alternative(_) { continue }
    for each in regrown {
      expect_best_way(melody, each, if each == first_hearing(brief, phrase) { before } else { [] })
    }
  }

  for phrase in asked {
    ending = another_ending(melody.brief, phrase)
    listed = melody.change_ending(phrase, ending, seed) catch :nothing_fits(_)
        | :next_too_far(_, _) {
      continue
    }

    for each in listed { expect_best_way(melody, each) }
  }
}

type Picks = List<u8> where it.size <= 4

test "phrases open as they should, however they're grown" (draft: Draft, seed: Int, picks: Picks) {
  brief = draft.brief()
  expect_best_ways(brief, seed, picks.map(pick => Int(pick) % brief.plan.size))
}

test "phrases open as they should in an odd brief" (draft: OddDraft, seed: Int, picks: Picks) {
  brief = draft.brief()
  expect_best_ways(brief, seed, picks.map(pick => Int(pick) % brief.plan.size))
}

test "phrases open as they should in a cramped brief" {
  set_time_limit(120s)
  for seed, brief in cramped_briefs() { expect_best_ways(brief, seed, [1, 0, 1, 0]) }
}

test "phrases open as they should over a harmony" (draft: ChordedDraft, seed: Int, picks: Picks) {
  brief = draft.brief()
  expect_best_ways(brief, seed, picks.map(pick => Int(pick) % brief.plan.size))
}

test "phrases open as they should in a cramped brief over a harmony" {
  set_time_limit(120s)
  for seed, brief in cramped_briefs_over_chords() { expect_best_ways(brief, seed, [1, 0, 1, 0]) }
}

test "a wrong third sounds for no longer than it has to" (
  draft: BorrowedDraft,
  seed: Int,
  picks: Picks,
) {
  brief = draft.brief()
  expect_best_ways(brief, seed, picks.map(pick => Int(pick) % brief.plan.size))
}

test "a wrong third sounds for no longer than it has to in a cramped brief" {
  set_time_limit(120s)
  for seed, brief in cramped_briefs_over_borrowed_chords() {
    expect_best_ways(brief, seed, [1, 0, 1, 0])
  }
}

test "a regrown melody still opens with the motif as it was given" {
  var melody = Melody.grow(song(), 1)
  _ = melody.regrow(0, each(0..10))
  expect sound_of(melody.phrases[0][..5]) == [(60, 240), (62, 240), (64, 480), (67, 480), (64, 480)]
}

test "a quotation that's regrown by itself still follows its source for half of its length" {
  var melody = Melody.grow(with_plan([fresh(8, 60), fresh(16, 67), quote(1, 16, 60)]), each(0..10))
  expect melody.regrow(2, 7) == [2]
  expect melody.phrases[2].all(note => {
    note.ancestry.figure_start >= 8 or note.ancestry.quoted_from == 1
  })
}

// The whole motif lasts for 2,000 beats and lies far below the melody's home on average, while its
// tail doesn't. So the other preferences, which count each beat, add up to a great deal against it.
test "no other preference outweighs an opening" {
  set_time_limit(120s)
  brief = Brief {
    motif: [
      Tone { pitch: 0, ticks: 480 },
      Tone { pitch: 0, ticks: 480 },
      Tone { pitch: 120, ticks: 480 },
      Tone { pitch: 120, ticks: 2000 * 480 },
    ],
    scale: Scale.new(0, [0]),
    limits: Limits { low: 0, high: 120, max_leap: 120 },
    plan: [fresh(2004, 120), quote(0, 2004, 120)],
  }

  whole = Shape { first: 0, last: 3, is_flipped: false }
  melody = Melody.grow(brief, 1)
  expect melody.phrases[0][0].ancestry.recipe == Recipe { shape: whole, shift: 0 }
  expect melody.phrases[1][0].ancestry.recipe.shape == whole
}
