// These fingerprints catch a change to what briefs grow and regrow that nobody meant to make. A
// version that retunes the preferences takes them again.

import motifs { Brief, Harmony, Melody, fresh, quote, repeat }
import ./model { sound_of }
import ./samples {
  c, cramped_briefs, cramped_briefs_over_chords, e, g, over, rising_motif, song, tones, with_plan,
}

// Covers every note and its ancestry, and every refusal, as each phrase is regrown in turn.
fn history_of(brief: Brief, seed: Int) -> Text {
  var melody = Melody.grow(brief, seed) catch problem { return "{problem}" }
  var history = "{melody.notes()}"
  for phrase in 0..brief.plan.size {
    regrown = melody.regrow(phrase, seed + 1) catch problem {
      history.add("{problem}")
      continue
    }

    history.add("{regrown} {melody.notes()}")
  }

  history
}

fn fingerprint(briefs: [Brief]) -> Int {
  var hash = 0
  for seed, brief in briefs {
    for byte in history_of(brief, seed).bytes { hash = (hash * 257 + byte) % 1_000_000_007 }
  }

  hash
}

test "a song without a harmony grows and regrows as it did" {
  expect fingerprint(List.filled(10, song())) == 626_337_390
}

test "so does one whose phrases don't start on the motif's own bar lines" {
  brief = Brief {
    ..with_plan([fresh(7, 62), quote(0, 13, 60), repeat(0), fresh(10, 67)]),
    motif: tones([(60, 720), (62, 240), (64, 470)]),
    intensity: [0, 100, 30],
  }

  expect fingerprint(List.filled(10, brief)) == 299_725_372
}

test "so do the cramped briefs, with the same refusals" {
  set_time_limit(120s)
  expect fingerprint(cramped_briefs()) == 493_544_044
}

test "a song over a harmony grows and regrows as it did" {
  harmony = Harmony { beats_per_bar: 4, chords: [c, g] }
  brief = Brief { ..with_plan([fresh(8, 67), repeat(0), fresh(16, 62), quote(0, 12, 60)]), harmony }
  expect fingerprint(List.filled(10, brief)) == 313_458_866
}

test "so do the cramped briefs over harmonies, with the same refusals" {
  set_time_limit(120s)
  expect fingerprint(cramped_briefs_over_chords()) == 343_789_935
}

test "a seed's notes stay the same over a borrowed chord, and through a change of ending" {
  var melody = Melody.grow(over([c, e], [fresh(8, 64)]), 1)
  expect sound_of(melody.notes())
    == rising_motif + [(64, 240), (62, 240), (64, 240), (65, 240), (64, 960)]

  _ = melody.change_ending(0, 71, 3)
  expect sound_of(melody.notes())
    == rising_motif + [(71, 240), (72, 240), (71, 240), (72, 240), (71, 960)]
}
