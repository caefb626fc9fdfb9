// Whenever there's a way, a melody opens with the motif, and a quotation as its source does.

import motifs { Brief, Limits, Melody, Recipe, Scale, Shape, Tone, fresh, quote }
import ./best_way { Picks, expect_best_ways }
import ./model { sound_of }
import ./samples { ChordedDraft, Draft, OddDraft, cramped_briefs, cramped_briefs_over_chords, song }

test "a melody opens with the motif as it was given" (seed: Int) {
  opening = Melody.grow(song(), seed).notes()
  expect opening[..5].map(note => Tone { pitch: note.pitch, ticks: note.ticks }) == song().motif
}

test "phrases open as they should, however they're grown" (draft: Draft, seed: Int, picks: Picks) {
  brief = draft.brief()
  expect_best_ways(brief, seed, picks.map(pick => Int(pick) % brief.plan.size))
}

test "phrases open as they should in an odd brief" (draft: OddDraft, seed: Int, picks: Picks) {
  brief = draft.brief()
  expect_best_ways(brief, seed, picks.map(pick => Int(pick) % brief.plan.size))
}

test "phrases open as they should in a cramped brief" {
  set_time_limit(120s)
  for seed, brief in cramped_briefs() { expect_best_ways(brief, seed, [1, 0, 1, 0]) }
}

test "phrases open as they should over a harmony" (draft: ChordedDraft, seed: Int, picks: Picks) {
  brief = draft.brief()
  expect_best_ways(brief, seed, picks.map(pick => Int(pick) % brief.plan.size))
}

test "phrases open as they should in a cramped brief over a harmony" {
  set_time_limit(120s)
  for seed, brief in cramped_briefs_over_chords() { expect_best_ways(brief, seed, [1, 0, 1, 0]) }
}

test "a regrown melody still opens with the motif as it was given" {
  var melody = Melody.grow(song(), 1)
  _ = melody.regrow(0, each(0..10))
  expect sound_of(melody.phrases[0][..5]) == [(60, 240), (62, 240), (64, 480), (67, 480), (64, 480)]
}

// The whole motif lasts for 2,000 beats and lies far below the melody's home on average, while its
// tail doesn't. So the other preferences, which count each beat, add up to a great deal against it.
test "no other preference outweighs an opening" {
  set_time_limit(120s)
  brief = Brief {
    motif: [
      Tone { pitch: 0, ticks: 480 },
      Tone { pitch: 0, ticks: 480 },
      Tone { pitch: 120, ticks: 480 },
      Tone { pitch: 120, ticks: 2000 * 480 },
    ],
    scale: Scale.new(0, [0]),
    limits: Limits { low: 0, high: 120, max_leap: 120 },
    plan: [fresh(2004, 120), quote(0, 2004, 120)],
  }

  whole = Shape { first: 0, last: 3, is_flipped: false }
  melody = Melody.grow(brief, 1)
  expect melody.phrases[0][0].ancestry.recipe == Recipe { shape: whole, shift: 0 }
  expect melody.phrases[1][0].ancestry.recipe.shape == whole
}
