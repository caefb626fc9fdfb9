// A phrase's last note is cut or held to fit, but lasts at least a sixteenth and not for too long.

import motifs { Brief, Limits, Melody, Tone, fresh, quote }
import ./model { Sound, sound_of, ways_to_fill }
import ./samples { tones, with_motif, with_plan }

// The sample motif as it was played on a keyboard, so that each note is a few ticks off the beat.
fn played_by_hand(brief: Brief) -> Brief {
  Brief { ..brief, motif: tones([(60, 236), (62, 243), (64, 478), (67, 481), (64, 470)]) }
}

fn ending_ticks(brief: Brief, seed: Int = 1) -> Int {
  notes = Melody.grow(brief, seed).notes()
  notes[notes.size - 1].ticks
}

test "an ending isn't cut to less than a sixteenth, though it would start just inside the phrase" {
  brief = played_by_hand(with_plan([fresh(4, 64), fresh(each(1, 2, 5), 60)]))
  expect ending_ticks(brief, each(0..10)) >= 120
}

// The second phrase has one beat, and can only reach its ending by way of the motif's first note.
test "a last note of any length is fitted to a sixteenth, but to no less" (seed: Int) {
  (pitch, low, high) = each((60, 55, 79), (62, 60, 64))
  (first, second) = (each(360, 361, 420, 421), each(60, 119, 120, 130))
  brief = Brief {
    ..with_motif([(pitch, first), (pitch + 2, second)], [fresh(1, 60), fresh(1, 64)]),
    limits: Limits { low, high, max_leap: 2 },
  }

  if first == 360 {
    expect ending_ticks(brief, seed) == 120
  } else {
    expect Melody.grow(brief, seed) fails :nothing_fits(1)
  }
}

const graced: Sound = [(60, 470), (62, 10), (64, 480), (67, 960)]

test "a grace note doesn't end a phrase" (seeds: (Int, Int)) {
  var melody =
    Melody.grow(with_motif(graced, [fresh(1, 60), quote(0, 1, 60), fresh(1, 64)]), seeds.0)
  expect sound_of(melody.notes()) == [(60, 480), (60, 480), (64, 480)]
  expect melody.regrow(2, seeds.1) fails :no_alternative(2)
}

test "a grace note is still played inside a phrase" (seed: Int) {
  notes = Melody.grow(with_motif(graced, [fresh(16, 60)]), seed).notes()
  expect sound_of(notes[..4]) == graced
}

test "a sixteenth for the ending comes before opening with the motif" (seed: Int) {
  with_room = with_motif([(60, 360), (62, 120)], [fresh(1, 62)])
  without_room = with_motif([(60, 361), (62, 119)], [fresh(1, 62)])
  expect sound_of(Melody.grow(with_room, seed).notes()) == [(60, 360), (62, 120)]
  expect sound_of(Melody.grow(without_room, seed).notes()) == [(62, 480)]
}

test "a phrase that's shorter than any note of the motif is one note, cut to fit" {
  brief = Brief { ..with_plan([fresh(1, 64)]), motif: [Tone { pitch: 60, ticks: 5000 }] }
  expect Melody.grow(brief, 1).notes().map(note => (Int(note.pitch), note.ticks)) == [(64, 480)]
}

// The range has room for only one of the motif's notes, and that has to be held.
fn one_held_note(first_ticks: Int, beats: Int) -> Brief {
  Brief {
    ..with_plan([fresh(beats, 60)]),
    motif: [Tone { pitch: 72, ticks: first_ticks }, Tone { pitch: 60, ticks: 480 }],
    limits: Limits { low: 60, high: 60, max_leap: 12 },
  }
}

test "a last note is held for at most four more beats, or the motif's length if that's longer" {
  // The motif's first note, and the longest phrase that it can be held through.
  (ticks, longest) = each(
    (480, 1 + 4),
    (3 * 480, 3 + 4),
    (3 * 480 + 1, 4 + 5),
    (4 * 480, 4 + 5),
    (11 * 480, 11 + 12),
  )
  melody = Melody.grow(one_held_note(ticks, longest), 1)
  expect melody.notes().map(note => note.ticks) == [longest * 480]
  expect Melody.grow(one_held_note(ticks, longest + 1), 1) fails :nothing_fits(0)
  expect ways_to_fill(one_held_note(ticks, longest), 0).size > 0
  expect ways_to_fill(one_held_note(ticks, longest + 1), 0).is_empty()
}
