// The rules hold for the largest and the smallest briefs, and for well-known motifs.

import motifs {
  Beats, Brief, Chord, Harmony, Limits, Melody, Part, Pitch, Scale, Ticks, Tone, fresh, quote,
  repeat,
}
import ./model { Sound }
import ./oracle { expect_lawful }
import ./samples { tones, with_plan }

test "a long chain of quotations grows, and is regrown and given a new ending from its head" {
  set_time_limit(120s)
  var plan: List<Part> = [fresh(8, 60)]
  for i in 1..200 {
    plan.push(if i % 5 == 0 { repeat(i - 1) } else { quote(i - 1, 8, 60 + 2 * (i % 3)) })
  }

  var melody = Melody.grow(with_plan(plan), Int.min_value())
  expect melody.regrow(0, Int.max_value()).size == 200
  expect_lawful(melody)
  expect melody.change_ending(0, 67, Int.min_value()).size == 200
  expect_lawful(melody)
}

test "a long phrase is filled" {
  set_time_limit(120s)
  expect_lawful(Melody.grow(with_plan([fresh(1001, 60)]), 1))
}

test "a phrase is repeated at every place in a long list of chords" {
  set_time_limit(120s)
  chords =
    List.filled_by(1001, i => if i % 2 == 0 { Chord.major(60, 3) } else { Chord.minor(69, 2) })
  plan = [fresh(7, 60)].list() + List.filled(400, repeat(0))
  harmony = Harmony { beats_per_bar: 4, chords }

  // Only C and E are in both chords, and any beat may be strong.
  motif = [Tone { pitch: 60, ticks: 480 }, Tone { pitch: 64, ticks: 480 }]
  var melody = Melody.grow(Brief { ..with_plan(plan), motif, harmony }, 1)
  expect melody.regrow(400, 2).size == 401
  expect_lawful(melody)
  expect melody.change_ending(400, 62, 3) fails :nothing_fits(400)
  expect melody.change_ending(400, 64, 3).size == 401
  expect_lawful(melody)
}

test "bars and chords of the shortest and the longest length" {
  beats_per_bar: Beats = each(1, 559_240)
  harmony = Harmony { beats_per_bar, chords: [Chord.major(each(0, 120), each(1, 559_240))] }
  expect_lawful(Melody.grow(Brief { ..with_plan([fresh(9, 60), repeat(0)]), harmony }, 1))
}

test "notes of the shortest and the longest length, at either end of MIDI's range" {
  pitch: Pitch = each(0, 127)
  first: Ticks = each(1, 0x0fff_ffff)
  second: Ticks = each(1, 0x0fff_ffff)
  brief = Brief {
    motif: [Tone { pitch: 0, ticks: first }, Tone { pitch: 127, ticks: second }],
    scale: Scale.pentatonic(0),
    limits: Limits { low: 0, high: 127, max_leap: 1 << 56 },
    plan: [fresh(1, pitch), quote(0, 3, pitch), repeat(0)],
    intensity: [100, 0],
  }

  expect_lawful(Melody.grow(brief, 1))
}

test "a motif of one note, in a scale of one note, with no room to move" {
  brief = Brief {
    motif: [Tone { pitch: 60, ticks: 480 }],
    scale: Scale.new(60, [0]),
    limits: Limits { low: 48, high: 48, max_leap: 0 },
    plan: [fresh(16, 48), quote(0, 7, 48)],
    intensity: [100],
  }

  expect_lawful(Melody.grow(brief, 1))
}

// The generated tests skip a brief that can't be met, so this one shows that ordinary briefs can.
test "well-known motifs grow in a singer's range, whatever the endings" {
  set_time_limit(120s)
  fate: Sound = [(67, 240), (67, 240), (67, 240), (63, 1200)]
  twinkle: Sound = [(63, 480), (63, 480), (70, 480), (70, 480), (72, 480), (72, 480), (70, 960)]
  waltz: Sound = [(60, 720), (62, 240), (63, 480)]
  ending: Pitch = each(60, 62, 63, 67, 72)
  brief = Brief {
    motif: tones(each(fate, twinkle, waltz)),
    scale: Scale.minor(60),
    limits: Limits { low: 58, high: 75, max_leap: each(5, 7) },
    plan: [fresh(12, ending), repeat(0), fresh(6, 67), quote(0, 12, 60)],
    intensity: [0, 100, 0],
  }

  if brief.motif == tones(twinkle) and brief.limits.max_leap == 5 {
    expect Melody.grow(brief, 1) fails :motif_leap_too_large(2)
  } else {
    expect_lawful(Melody.grow(brief, 1))
  }
}
