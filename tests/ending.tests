// A phrase has to be heard to end on its note.

import motifs { Brief, Limits, Melody, Part, Pitch, Ticks, Tone, fresh, quote }
import ./model { sound_of }
import ./samples { with_motif, with_plan }

// The sample motif as it was played on a keyboard, so that each note is a few ticks off the beat.
fn played_by_hand(brief: Brief) -> Brief {
  motif: List<(Pitch, Ticks)> = [(60, 236), (62, 243), (64, 478), (67, 481), (64, 470)]
  Brief { ..brief, motif: motif.map(((pitch, ticks)) => Tone { pitch, ticks }) }
}

fn ending_ticks(brief: Brief, seed: Int = 1) -> Int {
  notes = Melody.grow(brief, seed).notes()
  notes[notes.size - 1].ticks
}

test "an ending isn't cut to less than a sixteenth, though it would start just inside the phrase" {
  brief = played_by_hand(with_plan([fresh(4, 64), fresh(each(1, 2, 5), 60)]))
  expect ending_ticks(brief, each(0..10)) >= 120
}

// The ending can only be reached by way of the motif's first note.
fn two_steps_away(first: Ticks, second: Ticks) -> Brief {
  Brief {
    ..with_plan([fresh(1, 60), fresh(1, 64)]),
    motif: [Tone { pitch: 62, ticks: first }, Tone { pitch: 64, ticks: second }],
    limits: Limits { low: 60, high: 64, max_leap: 2 },
  }
}

test "a phrase is refused if it has less than a sixteenth left for its ending" {
  expect ending_ticks(two_steps_away(360, 130)) == 120
  expect Melody.grow(two_steps_away(361, 130), 1) fails :nothing_fits(1)
}

test "a note that's shorter than a sixteenth in the motif may end a phrase, if it's held for one" {
  expect ending_ticks(two_steps_away(360, 60)) == 120
  expect Melody.grow(two_steps_away(each(361, 420, 421), 60), 1) fails :nothing_fits(1)
}

const graced: List<(Pitch, Ticks)> = [(60, 470), (62, 10), (64, 480), (67, 960)]

test "a grace note doesn't end a phrase" (seeds: (Int, Int)) {
  var melody =
    Melody.grow(with_motif(graced, [fresh(1, 60), quote(0, 1, 60), fresh(1, 64)]), seeds.0)
  expect sound_of(melody.notes()) == [(60, 480), (60, 480), (64, 480)]
  expect melody.regrow(2, seeds.1) fails :no_alternative(2)
}

test "a grace note is still played inside a phrase" (seed: Int) {
  notes = Melody.grow(with_motif(graced, [fresh(16, 60)]), seed).notes()
  expect sound_of(notes[..4]) == [(60, 470), (62, 10), (64, 480), (67, 960)]
}

fn one_beat(first: Ticks, plan: [Part]) -> Brief {
  with_motif([(60, first), (62, 480 - first)], plan)
}

test "a sixteenth for the ending comes before opening with the motif" (seed: Int) {
  expect sound_of(Melody.grow(one_beat(360, [fresh(1, 62)]), seed).notes())
    == [(60, 360), (62, 120)]
  expect sound_of(Melody.grow(one_beat(361, [fresh(1, 62)]), seed).notes()) == [(62, 480)]
}

test "nothing fits if only a shorter ending would do" (seed: Int) {
  plan = [fresh(1, 60), fresh(1, 64)]
  limits = Limits { low: 55, high: 79, max_leap: 2 }
  expect ending_ticks(Brief { ..one_beat(360, plan), limits }, seed) == 120
  expect Melody.grow(Brief { ..one_beat(361, plan), limits }, seed) fails :nothing_fits(1)
}
