// A melody mustn't play minor against a major chord, or major against a minor one.

import motifs { Brief, Chord, Limits, Melody, Note, fresh, repeat }
import ./best_way { Picks, expect_best_ways }
import ./model { sound_of }
import ./oracle { expect_lawful }
import ./samples {
  BorrowedDraft, am, c, cramped_briefs_over_borrowed_chords, d, e, f, fm, g, over, rising_motif,
  tones,
}

// Whether a pitch sounds, in any octave, at any time in one of a phrase's bars.
fn sounds_in_bar(notes: [Note], bar: Int, pitch: Int) -> Bool {
  notes.any(note => {
    (note.pitch - pitch) % 12 == 0 and note.start < (bar + 1) * 1920 and note.end() > bar * 1920
  })
}

fn expect_motif_and_no_g(melody: Melody) {
  expect_lawful(melody)
  expect sound_of(melody.notes()[..4]) == rising_motif
  expect not sounds_in_bar(melody.notes(), 1, 67)
}

test "no G sounds over E major, even after a regrowth or a new ending" (seeds: (Int, Int, Int)) {
  var melody = Melody.grow(over([c, e, am, f], [fresh(16, 60)]), seeds.0)
  expect_motif_and_no_g(melody)
  expect melody.regrow(0, seeds.1) == [0]
  expect_motif_and_no_g(melody)
  expect melody.change_ending(0, 65, seeds.2) == [0]
  expect_motif_and_no_g(melody)
}

test "no F sounds over D major, and no A over F minor" (seed: Int) {
  (chord, wrong) = each((d, 65), (fm, 69))
  melody = Melody.grow(over([c, chord, g, c], [fresh(16, 60)]), seed)
  expect not sounds_in_bar(melody.notes(), 1, wrong)
}

test "a phrase avoids a wrong third that only its repeat would have" (seed: Int) {
  melody = Melody.grow(over([c, am, c, e], [fresh(8, 64), repeat(0)]), seed)
  expect melody.phrases.all(notes => not sounds_in_bar(notes, 1, 67))
}

test "a wrong third that can't be avoided causes no refusal" (seed: Int) {
  brief = Brief { ..over([e], [fresh(4, 67)]), motif: tones([(64, 960), (67, 960)]) }
  expect sound_of(Melody.grow(brief, seed).notes()) == [(64, 960), (67, 960)]
}

test "an opening keeps its wrong third, and the rest of the phrase has none" (seed: Int) {
  brief = Brief { ..over([e], [fresh(16, 64)]), motif: tones([(64, 960), (67, 960)]) }
  notes = Melody.grow(brief, seed).notes()
  expect sound_of(notes[..2]) == [(64, 960), (67, 960)]
  expect every bar in 1..4 { not sounds_in_bar(notes, bar, 67) }
}

test "a chord whose root is outside the scale has a wrong third too" (seed: Int) {
  notes = Melody.grow(over([c, Chord.minor(70, 4), f, c], [fresh(16, 60)]), seed).notes()
  expect notes.any(note => note.start <= 1920 < note.end() and note.pitch % 12 == 5)
  expect not sounds_in_bar(notes, 1, 62)
}

test "sounding different comes before avoiding a wrong third" (seeds: (Int, Int, Int)) {
  brief = Brief {
    ..over([e], [fresh(1, 64)]),
    motif: tones([(71, 160), (74, 160), (71, 160)]),
    limits: Limits { low: 64, high: 67, max_leap: 7 },
  }

  var melody = Melody.grow(brief, seeds.0)
  expect sound_of(melody.notes()) == [(64, 480)]
  _ = melody.regrow(0, seeds.1)
  expect sound_of(melody.notes()) == [(64, 160), (67, 160), (64, 160)]
  _ = melody.regrow(0, seeds.2)
  expect sound_of(melody.notes()) == [(64, 480)]
}

test "an ending that's a wrong third is kept short" (seed: Int) {
  notes = Melody.grow(over([c, am, f, e], [fresh(16, 67)]), seed).notes()
  expect sound_of(notes).last() == (67, 240)
  expect not sounds_in_bar(notes[..notes.size - 1], 3, 67)
}

test "a wrong third sounds for no longer than it has to" (
  draft: BorrowedDraft,
  seed: Int,
  picks: Picks,
) {
  brief = draft.brief()
  expect_best_ways(brief, seed, picks.map(pick => Int(pick) % brief.plan.size))
}

test "a wrong third sounds for no longer than it has to in a cramped brief" {
  set_time_limit(120s)
  for seed, brief in cramped_briefs_over_borrowed_chords() {
    expect_best_ways(brief, seed, [1, 0, 1, 0])
  }
}
