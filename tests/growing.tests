// Any melody that grows keeps all of the rules that the oracle judges.

import motifs { Melody }
import ./oracle { expect_lawful }
import ./samples { Draft, song, with_plan }

test "a song keeps every rule, whatever the seed" (seed: Int) {
  expect_lawful(Melody.grow(song(), seed))
}

test "any melody that grows keeps every rule" (draft: Draft, seed: Int) {
  melody = Melody.grow(draft.brief(), seed) catch :nothing_fits(_) { return }
  expect_lawful(melody)
}

test "an empty plan gives no notes" { expect Melody.grow(with_plan([]), 1).notes().is_empty() }
