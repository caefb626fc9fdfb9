// The cases that came with the request for harmonies.

import motifs { Beats, Brief, Chord, Harmony, Melody, Part, Pitch, Ticks, Tone, fresh }
import ./samples { with_plan }

const c = Chord.major(60, 4)
const g = Chord.major(67, 4)

fn tones(motif: [(Pitch, Ticks)]) -> List<Tone> {
  motif.map(((pitch, ticks)) => Tone { pitch, ticks })
}

fn over(chords: [Chord], plan: [Part], beats_per_bar: Beats = 4) -> Brief {
  Brief {
    ..with_plan(plan),
    motif: tones([(60, 240), (62, 240), (64, 480), (67, 960)]),
    harmony: Harmony { beats_per_bar, chords },
  }
}

test "a chord with no note in the scale is named, even if the melody ends before it" (seed: Int) {
  stranger = each(Chord.major(66, 4), Chord { ..c, semitones: [] })
  expect Melody.grow(over([c, g, stranger], [fresh(8, 60)]), seed) fails :chord_not_in_scale(2)
  expect Melody.grow(over([stranger, g, stranger], []), seed) fails :chord_not_in_scale(0)
}
