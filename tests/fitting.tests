// The tests on drawn briefs elsewhere skip one that can't be met. These check each such refusal.

import motifs { Brief, Limits, Melody, Ticks, Tone, fresh }
import ./model { Sound, ways_to_fill }
import ./oracle { expect_lawful }
import ./samples {
  ChordedDraft, Draft, OddDraft, cramped_briefs, cramped_briefs_over_chords, with_motif, with_plan,
}

fn expect_grown_if_possible(brief: Brief, seed: Int) {
  for phrase, part in brief.plan {
    if part is :grown(_) and ways_to_fill(brief, phrase).is_empty() {
      expect Melody.grow(brief, seed) fails :nothing_fits(at) and at == phrase
      return
    }
  }

  expect_lawful(Melody.grow(brief, seed))
}

test "a brief is refused just when a phrase has no way to be filled" (draft: Draft, seed: Int) {
  expect_grown_if_possible(draft.brief(), seed)
}

test "an odd brief is refused just when a phrase has no way to be filled" (
  draft: OddDraft,
  seed: Int,
) {
  expect_grown_if_possible(draft.brief(), seed)
}

test "a cramped brief is refused just when a phrase has no way to be filled" {
  set_time_limit(120s)
  for seed, brief in cramped_briefs() { expect_grown_if_possible(brief, seed) }
}

test "a brief with a harmony is refused just when a phrase has no way to be filled" (
  draft: ChordedDraft,
  seed: Int,
) {
  expect_grown_if_possible(draft.brief(), seed)
}

test "a cramped brief with a harmony is refused just when a phrase has no way to be filled" {
  set_time_limit(120s)
  for seed, brief in cramped_briefs_over_chords() { expect_grown_if_possible(brief, seed) }
}

test "a motif may have a note of any length where a phrase would end" {
  set_time_limit(120s)
  ticks: Ticks = each(1, 60, 119, 120, 121)
  motif: Sound = each(
    [(60, 480 - ticks), (62, ticks)],
    [(60, 480 - ticks), (62, ticks), (64, 480)],
    [(60, ticks), (62, 960 - 2 * ticks), (64, ticks)],
  )
  for beats in 1..=4 {
    for ending in [60, 62, 64] {
      brief = with_motif(motif, [fresh(beats, ending), fresh(1, ending + 7)])
      expect_grown_if_possible(brief, beats)
    }
  }
}

// The range has room for only one of the motif's notes, and that has to be held.
fn one_held_note(first_ticks: Int, beats: Int) -> Brief {
  Brief {
    ..with_plan([fresh(beats, 60)]),
    motif: [Tone { pitch: 72, ticks: first_ticks }, Tone { pitch: 60, ticks: 480 }],
    limits: Limits { low: 60, high: 60, max_leap: 12 },
  }
}

test "a last note is held for at most four more beats, or the motif's length if that's longer" {
  // The motif's first note, and the longest phrase that it can be held through.
  (ticks, longest) = each(
    (480, 1 + 4),
    (3 * 480, 3 + 4),
    (3 * 480 + 1, 4 + 5),
    (4 * 480, 4 + 5),
    (11 * 480, 11 + 12),
  )
  melody = Melody.grow(one_held_note(ticks, longest), 1)
  expect melody.notes().map(note => note.ticks) == [longest * 480]
  expect Melody.grow(one_held_note(ticks, longest + 1), 1) fails :nothing_fits(0)
  expect ways_to_fill(one_held_note(ticks, longest), 0).size > 0
  expect ways_to_fill(one_held_note(ticks, longest + 1), 0).is_empty()
}
