// A harmony's bar lines give the accents. The oracle checks each note's loudness.

import motifs { Brief, Harmony, Limits, Melody, fresh, repeat }
import ./oracle { expect_lawful }
import ./samples { over, song, tones }

test "bars alone rule nothing out, and move the accents" (seed: Int) {
  harmony = Harmony { beats_per_bar: each(1, 3, 5) }
  expect_lawful(Melody.grow(Brief { ..song(), harmony }, seed))
}

test "a waltz is accented on its bar lines, and its repeat has the same accents" (seed: Int) {
  melody = Melody.grow(
    Brief {
      ..over([], [fresh(4, 60), repeat(0)], beats_per_bar: 3),
      motif: tones([(60, 480)]),
      limits: Limits { low: 60, high: 60, max_leap: 7 },
    },
    seed,
  )

  expect_lawful(melody)
  expect melody.chords().is_empty()
  for note in melody.phrases[each(0, 1)] {
    expect note.velocity == if note.start is 0 | 1440 { 78 } else { 70 }
  }
}
