// A brief is refused as `nothing_fits` just when there's no way to meet it. The tests on drawn
// briefs elsewhere skip such a brief, so these check each of those refusals.

import motifs { Brief, Melody, Ticks, fresh, repeat }
import ./model { Sound, ways_to_fill }
import ./oracle { expect_lawful }
import ./samples {
  ChordedDraft, Draft, OddDraft, cramped_briefs, cramped_briefs_over_chords, with_motif, with_plan,
}

fn expect_grown_if_possible(brief: Brief, seed: Int) {
  for phrase, part in brief.plan {
    if part is :grown(_) and ways_to_fill(brief, phrase).is_empty() {
      expect Melody.grow(brief, seed) fails :nothing_fits(at) and at == phrase
      return
    }
  }

  expect_lawful(Melody.grow(brief, seed))
}

test "a brief is refused just when a phrase has no way to be filled" (draft: Draft, seed: Int) {
  expect_grown_if_possible(draft.brief(), seed)
}

test "an odd brief is refused just when a phrase has no way to be filled" (
  draft: OddDraft,
  seed: Int,
) {
  expect_grown_if_possible(draft.brief(), seed)
}

test "a cramped brief is refused just when a phrase has no way to be filled" {
  set_time_limit(120s)
  for seed, brief in cramped_briefs() { expect_grown_if_possible(brief, seed) }
}

test "a brief with a harmony is refused just when a phrase has no way to be filled" (
  draft: ChordedDraft,
  seed: Int,
) {
  expect_grown_if_possible(draft.brief(), seed)
}

test "a cramped brief with a harmony is refused just when a phrase has no way to be filled" {
  set_time_limit(120s)
  for seed, brief in cramped_briefs_over_chords() { expect_grown_if_possible(brief, seed) }
}

test "a motif may have a note of any length where a phrase would end" {
  set_time_limit(120s)
  ticks: Ticks = each(1, 60, 119, 120, 121)
  motif: Sound = each(
    [(60, 480 - ticks), (62, ticks)],
    [(60, 480 - ticks), (62, ticks), (64, 480)],
    [(60, ticks), (62, 960 - 2 * ticks), (64, ticks)],
  )
  for beats in 1..=4 {
    for ending in [60, 62, 64] {
      brief = with_motif(motif, [fresh(beats, ending), fresh(1, ending + 7)])
      expect_grown_if_possible(brief, beats)
    }
  }
}

test "a brief that can't be met names the phrase" {
  expect Melody.grow(with_plan([fresh(8, 55), fresh(1, 79)]), 1) fails :nothing_fits(1)
  expect Melody.grow(with_plan([repeat(0)]), 1) fails :source_not_earlier(0)
}

test "whether a brief can be met doesn't depend on the seed" (draft: Draft, seed: Int) {
  expect grows(draft.brief(), seed) == grows(draft.brief(), 0)
}

fn grows(brief: Brief, seed: Int) -> Bool {
  _ = Melody.grow(brief, seed) catch :nothing_fits(_) { return false }
  true
}
