// The cases that came with the request for harmonies.

import motifs {
  Beats, Brief, Chord, Harmony, Limits, Melody, Part, Pitch, Ticks, Tone, fresh, repeat,
}
import ./oracle { expect_lawful }
import ./samples { with_plan }

const c = Chord.major(60, 4)
const g = Chord.major(67, 4)

fn tones(motif: [(Pitch, Ticks)]) -> List<Tone> {
  motif.map(((pitch, ticks)) => Tone { pitch, ticks })
}

fn over(chords: [Chord], plan: [Part], beats_per_bar: Beats = 4) -> Brief {
  Brief {
    ..with_plan(plan),
    motif: tones([(60, 240), (62, 240), (64, 480), (67, 960)]),
    harmony: Harmony { beats_per_bar, chords },
  }
}

test "a chord with no note in the scale is named, even if the melody ends before it" (seed: Int) {
  stranger = each(Chord.major(66, 4), Chord { ..c, semitones: [] })
  expect Melody.grow(over([c, g, stranger], [fresh(8, 60)]), seed) fails :chord_not_in_scale(2)
  expect Melody.grow(over([stranger, g, stranger], []), seed) fails :chord_not_in_scale(0)
}

fn uneven_chords() -> Brief {
  over([Chord.major(60, 3), Chord.major(67, 2)], [fresh(4, 67), fresh(8, 60)])
}

test "the chords come back as they're heard, and the last is cut at the end" (seed: Int) {
  heard = Melody.grow(uneven_chords(), seed).chords()
  expect heard.map(chord => (Int(chord.root), chord.start, chord.ticks))
    == [(60, 0, 1440), (67, 1440, 960), (60, 2400, 1440), (67, 3840, 960), (60, 4800, 960)]
  expect heard.all(chord => chord.semitones == [0, 4, 7])
}

test "a chord that starts again is listed again, through repeats too" {
  heard = Melody.grow(over([c], [fresh(4, 60), repeat(0)]), 1).chords()
  expect heard.map(chord => (chord.start, chord.ticks)) == [(0, 1920), (1920, 1920)]
}

test "no chords come back if there are none, or no harmony, or no melody" {
  brief = each(over([], [fresh(4, 60)]), with_plan([fresh(4, 60)]), over([c], []))
  expect Melody.grow(brief, 1).chords().is_empty()
}

test "a waltz is accented on its bar lines, and its repeat has the same accents" (seed: Int) {
  melody = Melody.grow(
    Brief {
      ..over([], [fresh(4, 60), repeat(0)], beats_per_bar: 3),
      motif: tones([(60, 480)]),
      limits: Limits { low: 60, high: 60, max_leap: 7 },
    },
    seed,
  )

  expect_lawful(melody)
  expect melody.chords().is_empty()
  for note in melody.phrases[each(0, 1)] {
    expect note.velocity == if note.start is 0 | 1440 { 78 } else { 70 }
  }
}
