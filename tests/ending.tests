// A phrase has to be heard to end on its note.

import motifs { Brief, Limits, Melody, Pitch, Ticks, Tone, fresh }
import ./samples { with_plan }

// The sample motif as it was played on a keyboard, so that each note is a few ticks off the beat.
fn played_by_hand(brief: Brief) -> Brief {
  motif: List<(Pitch, Ticks)> = [(60, 236), (62, 243), (64, 478), (67, 481), (64, 470)]
  Brief { ..brief, motif: motif.map(((pitch, ticks)) => Tone { pitch, ticks }) }
}

fn ending_ticks(brief: Brief, seed: Int = 1) -> Int {
  notes = Melody.grow(brief, seed).notes()
  notes[notes.size - 1].ticks
}

test "an ending isn't cut to less than a sixteenth, though it would start just inside the phrase" {
  brief = played_by_hand(with_plan([fresh(4, 64), fresh(each(1, 2, 5), 60)]))
  expect ending_ticks(brief, each(0..10)) >= 120
}

// The ending can only be reached by way of the motif's first note.
fn two_steps_away(first: Ticks, second: Ticks) -> Brief {
  Brief {
    ..with_plan([fresh(1, 60), fresh(1, 64)]),
    motif: [Tone { pitch: 62, ticks: first }, Tone { pitch: 64, ticks: second }],
    limits: Limits { low: 60, high: 64, max_leap: 2 },
  }
}

test "a phrase is refused if it has less than a sixteenth left for its ending" {
  expect ending_ticks(two_steps_away(360, 130)) == 120
  expect Melody.grow(two_steps_away(361, 130), 1) fails :nothing_fits(1)
}

test "a note that's shorter than a sixteenth in the motif may end a phrase, if it isn't cut" {
  expect ending_ticks(two_steps_away(420, 60)) == 60
  expect Melody.grow(two_steps_away(421, 60), 1) fails :nothing_fits(1)
}
