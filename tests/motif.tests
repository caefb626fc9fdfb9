// What's made of a motif that leaps too far, is off the beat, or is outside the range.

import motifs { Brief, Chord, Harmony, Limits, Melody, fresh }
import ./model { Sound, sound_of }
import ./oracle { expect_lawful }
import ./samples { c, with_motif, with_plan }

const octave_motif: Sound = [
  (60, 960),
  (72, 960),
  (71, 480),
  (67, 240),
  (69, 240),
  (71, 480),
  (72, 480),
]

fn leaping(motif: Sound, max_leap: Size) -> Brief {
  Brief { ..with_motif(motif, [fresh(16, 60)]), limits: Limits { low: 55, high: 79, max_leap } }
}

test "a motif is refused at the first note that it reaches by too large a leap" (seed: Int) {
  expect Melody.grow(leaping(octave_motif, each(7, 11)), seed) fails :motif_leap_too_large(1)
  two_leaps = leaping([(72, 480), (71, 480), (62, 480), (72, 480)], 7)
  expect Melody.grow(two_leaps, seed) fails :motif_leap_too_large(2)
}

test "a motif is refused even if a shift would narrow its leap" (seed: Int) {
  expect Melody.grow(leaping([(60, 480), (64, 480)], 3), seed) fails :motif_leap_too_large(1)
}

test "a motif may leap by just the limit" (seed: Int) {
  notes = Melody.grow(leaping(octave_motif, 12), seed).notes()
  expect sound_of(notes[..7]) == octave_motif
}

test "a motif's leap is the last mistake to be named" (seed: Int) {
  brief = with_motif([(60, 480), (72, 480)], [fresh(16, 60)])
  harmony = Harmony { beats_per_bar: 4, chords: [c, Chord.major(66, 4)] }
  expect Melody.grow(Brief { ..brief, plan: [fresh(16, 61)] }, seed) fails :ending_not_in_scale(0)
  expect Melody.grow(Brief { ..brief, harmony }, seed) fails :chord_not_in_scale(1)
  expect Melody.grow(Brief { ..brief, plan: [] }, seed) fails :motif_leap_too_large(1)
}

test "a motif's timing isn't rounded, so one tick more holds it for another beat" (seed: Int) {
  brief = with_motif([(60, 240), (62, 240), (64, 480), (67, 961)], [fresh(16, 60)])
  expect sound_of(Melody.grow(brief, seed).notes()[..4])
    == [(60, 240), (62, 240), (64, 480), (67, 1440)]
}

test "a motif that's out of range is shifted into it" {
  brief = Brief { ..with_plan([fresh(8, 36)]), limits: Limits { low: 28, high: 48, max_leap: 5 } }
  expect_lawful(Melody.grow(brief, 1))
}
