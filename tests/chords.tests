// A strong beat has a note of its chord, and `chords()` lists the chords as they're heard.

import motifs { Brief, Chord, Limits, Melody, Part, Shape, fresh, quote, repeat }
import ./model { sound_of }
import ./oracle { expect_lawful }
import ./samples { am, c, dm, em, f, g, over, rising_motif, tones, with_plan }

test "a chord with no note in the scale is named, even if the melody ends before it" (seed: Int) {
  stranger = each(Chord.major(66, 4), Chord { ..c, semitones: [] })
  expect Melody.grow(over([c, g, stranger], [fresh(8, 60)]), seed) fails :chord_not_in_scale(2)
  expect Melody.grow(over([stranger, g, stranger], []), seed) fails :chord_not_in_scale(0)
}

fn uneven_chords() -> Brief {
  over([Chord.major(60, 3), Chord.major(67, 2)], [fresh(4, 67), fresh(8, 60)])
}

test "the chords come back as they're heard, and the last is cut at the end" (seed: Int) {
  heard = Melody.grow(uneven_chords(), seed).chords()
  expect heard.map(chord => (Int(chord.root), chord.start, chord.ticks))
    == [(60, 0, 1440), (67, 1440, 960), (60, 2400, 1440), (67, 3840, 960), (60, 4800, 960)]
  expect heard.all(chord => chord.semitones == [0, 4, 7])
}

test "a chord that starts again is listed again, through repeats too" {
  heard = Melody.grow(over([c], [fresh(4, 60), repeat(0)]), 1).chords()
  expect heard.map(chord => (chord.start, chord.ticks)) == [(0, 1920), (1920, 1920)]
}

test "no chords come back if there are none, or no harmony, or no melody" {
  brief = each(over([], [fresh(4, 60)]), with_plan([fresh(4, 60)]), over([c], []))
  expect Melody.grow(brief, 1).chords().is_empty()
}

// The name of the note that's sounding as a beat begins.
fn name_on(melody: Melody, beat: Int) -> Char {
  note = melody.notes().last_where(each => each.start <= beat * 480) else panic("it has notes")
  "C#D#EF#G#A#B".char_list()[note.pitch % 12]
}

fn sixteen_bars() -> Brief {
  plan = [fresh(16, 62), quote(0, 16, 60), fresh(16, 67), repeat(1)]
  Brief { ..over([c, am, f, g, c, f, g, c], plan), intensity: [10, 40, 90, 20] }
}

// Counts those of the sixteen bars that have a note of their chord on this beat.
fn bars_in_chord(melody: Melody, beat: Int) -> Int {
  names = ["CEG", "ACE", "FAC", "GBD", "CEG", "FAC", "GBD", "CEG"]
  List.filled_by(16, bar => bar).count(bar => {
    names[bar % 8].char_list().has(name_on(melody, 4 * bar + beat))
  })
}

test "every bar opens on a note of its chord, grown or regrown" (seed: Int, next_seed: Int) {
  var melody = Melody.grow(sixteen_bars(), seed)
  expect_lawful(melody)
  expect sound_of(melody.notes()[..4]) == rising_motif
  expect bars_in_chord(melody, 0) == 16

  expect melody.regrow(0, next_seed) == [0, 1, 3]
  expect_lawful(melody)
  expect bars_in_chord(melody, 0) == 16
}

test "most bars have a note of their chord in the middle too, and on the beats between" {
  set_time_limit(120s)
  melodies = List.filled_by(100, seed => Melody.grow(sixteen_bars(), seed))

  // The strong beats alone would give each of these less than three bars in four.
  for beat in 1..=3 {
    expect 4 * melodies.sum(melody => bars_in_chord(melody, beat)) >= 3 * 16 * melodies.size
  }
}

test "a quotation is shifted to fit its own chord" (seed: Int) {
  brief = over([c, am, f, g, dm, f, g, c], [fresh(16, 62), quote(0, 16, 60)])
  melody = Melody.grow(brief, seed)
  expect_lawful(melody)
  expect melody.phrases[1][0].ancestry.recipe.shape
    == Shape { first: 0, last: 3, is_flipped: false }
  expect name_on(melody, 16) is 'D' | 'F' | 'A'
}

fn one_long_note(chords: [Chord]) -> Brief {
  Brief { ..over(chords, [fresh(8, 60)]), motif: tones([(60, 3840)]) }
}

test "a note can't be held into a chord that it isn't in" (seed: Int) {
  expect_lawful(Melody.grow(one_long_note([c, f]), seed))
  expect Melody.grow(one_long_note([c, g]), seed) fails :nothing_fits(0)
  expect Melody.grow(
    one_long_note([Chord.major(60, 7), Chord.major(67, 1)]),
    seed,
  ) fails :nothing_fits(0)
}

fn two_half_notes(chords: [Chord], plan: [Part]) -> Brief {
  Brief {
    ..over(chords, plan),
    motif: tones([(60, 960), (62, 960)]),
    limits: Limits { low: 60, high: 64, max_leap: 2 },
  }
}

test "a phrase fits the chords of its repeat too" (seed: Int) {
  var melody = Melody.grow(two_half_notes([c, em], [fresh(4, 62), repeat(0)]), seed)
  expect melody.phrases.all(notes => sound_of(notes) == [(64, 960), (62, 960)])
  expect melody.regrow(0, seed) fails :no_alternative(0)
  expect melody.regrow(1, seed) fails :no_alternative(1)
}

test "if a repeat is why nothing fits, its original is named" (seed: Int) {
  expect Melody.grow(two_half_notes([c, g], [fresh(4, 62), repeat(0)]), seed) fails :nothing_fits(0)
  expect_lawful(Melody.grow(two_half_notes([c, g], [fresh(4, 62)]), seed))
}

test "chords and bars that fall differently both make strong beats" (seed: Int) {
  melody = Melody.grow(uneven_chords(), seed)
  expect_lawful(melody)
  expect [0, 5, 10].all(beat => name_on(melody, beat) is 'C' | 'E' | 'G')
  expect [3, 4, 8].all(beat => name_on(melody, beat) is 'G' | 'B' | 'D')
}

test "a chord's note that's outside the scale isn't used" (seed: Int) {
  melody = Melody.grow(over([c, Chord.major(64, 4)], [fresh(8, 60)]), seed)
  expect_lawful(melody)
  expect name_on(melody, 4) is 'E' | 'B'
}
