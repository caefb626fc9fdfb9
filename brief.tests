import ./harmony { Chord }

fn phrase(beats: Beats, ending: Pitch) -> Part { :grown(Outline { beats, ending }) }

fn sound_brief() -> Brief {
  Brief {
    motif: [Tone { pitch: 60, ticks: 480 }],
    scale: Scale.major(60),
    limits: Limits { low: 60, high: 72, max_leap: 5 },
    plan: [phrase(4, 60), phrase(4, 72), :repeat(1)],
  }
}

fn problem_with(brief: Brief) -> Text {
  brief.check() catch problem { return "{problem}" }
  "none"
}

test "each mistake in a brief is named" {
  brief = sound_brief()
  expect problem_with(brief) == "none"
  expect problem_with(Brief { ..brief, motif: [] }) == "the motif has no notes"
  expect problem_with(Brief { ..brief, scale: Scale.major(62) })
    == "note 0 of the motif isn't in the scale"
  expect problem_with(Brief { ..brief, motif: brief.motif + [Tone { pitch: 67, ticks: 480 }] })
    == "note 1 of the motif is reached by a leap that's larger than allowed"
  expect problem_with(Brief { ..brief, limits: Limits { ..brief.limits, low: 73 } })
    == "the lowest pitch allowed is above the highest"
  expect problem_with(Brief { ..brief, intensity: [] }) == "the intensity curve has no points"
  expect problem_with(Brief { ..brief, plan: [phrase(4, 60), phrase(4, 61)] })
    == "phrase 1 ends on a note that isn't in the scale"
  expect problem_with(Brief { ..brief, plan: [phrase(4, each(59, 74))] })
    == "phrase 0 ends outside the allowed range"
  expect problem_with(Brief { ..brief, plan: [phrase(4, 60), :repeat(each(1, 2))] })
    == "phrase 1 refers to one that doesn't come before it"
}

test "a chord needs only one note in the scale" {
  // The first has only its C in the scale, and the second has nothing.
  harmony = Harmony { beats_per_bar: 4, chords: [Chord.major(68, 4), Chord.major(66, 4)] }
  expect problem_with(Brief { ..sound_brief(), harmony }) == "chord 1 has no note in the scale"
}

expect "{BriefError.nothing_fits(2)}"
  == "no variants fill phrase 2 and reach its ending within the limits"

test "a repeat of a repeat leads back to the original" {
  expect originals_of([phrase(4, 60), phrase(3, 67), :repeat(0), :repeat(2)]) == [0, 1, 0, 0]
}
