// A higher intensity makes the melody higher, louder and busier.

import motifs { Brief, Chord, Harmony, Level, Melody, Note, Pitch, Ticks, fresh, quote, repeat }
import random
import ./model { Sound }
import ./samples { rising_motif, with_motif, with_plan }

fn mean_pitch(notes: [Note]) -> Int {
  notes.sum(note => note.pitch * note.ticks) / notes.sum(note => note.ticks)
}

test "the climax is higher, busier and louder than the calm on either side" {
  plan = [fresh(16, 64), fresh(16, 67), fresh(16, 64)]

  // A point for each beat makes the curve jump, where a ramp would run across the phrases' edges.
  intensity: List<Level> = List.filled_by(48, i => if 16 <= i < 32 { 100 } else { 0 })
  melody = Melody.grow(Brief { ..with_plan(plan), intensity }, each(0..20))
  climax = melody.phrases[1]
  calm = melody.phrases[each(0, 2)]
  expect mean_pitch(climax) >= mean_pitch(calm) + 4
  expect climax.size > calm.size
  expect climax.all(loud => calm.all(soft => loud.velocity > soft.velocity))
}

test "one phrase swells and fades with the curve, and rises and falls with it" {
  brief = Brief { ..with_plan([fresh(65, 64)]), intensity: [0, 0, 100, 100, 100, 0, 0] }
  notes = Melody.grow(brief, each(0..20)).notes()
  climax = notes.filter(note => 24 * 480 <= note.start < 40 * 480)
  calm = notes.filter(note => note.start < 10 * 480 or note.start >= 54 * 480)
  expect climax.all(loud => calm.all(soft => loud.velocity > soft.velocity))
  expect mean_pitch(climax) >= mean_pitch(calm) + 4
  expect climax.count(note => note.ancestry.detour != 0)
    > calm.count(note => note.ancestry.detour != 0)
}

test "a calm melody isn't decorated" {
  brief = Brief { ..with_plan([fresh(16, 64), fresh(16, 60)]), intensity: [0] }
  expect Melody.grow(brief, each(0..20)).notes().all(note => note.ancestry.detour == 0)
}

test "a melody that's left without a curve is a steady 40" {
  brief = with_plan([fresh(16, 64)])
  expect Melody.grow(brief, 1).notes()
    == Melody.grow(Brief { ..brief, intensity: [40, 40] }, 1).notes()
}

test "a repeat keeps the intensity of its first hearing" {
  melody = Melody.grow(Brief { ..with_plan([fresh(8, 60), repeat(0)]), intensity: [0, 100] }, 1)
  expect melody.phrases[1] == melody.phrases[0]
}

fn two_phrases(motif: Sound) -> Brief { with_motif(motif, [fresh(16, 62), fresh(16, 60)]) }

// The notes that this many seeds give in all, at a steady level.
fn notes_at(level: Level, brief: Brief, seeds: Size) -> Int {
  steady = Brief { ..brief, intensity: [level] }
  List.filled_by(seeds, seed => Int(Melody.grow(steady, seed).notes().size)).sum()
}

fn notes_by_level(brief: Brief, seeds: Size) -> List<Int> {
  [0, 20, 40, 65, 80, 100].map(level => notes_at(level, brief, seeds))
}

// No level may be over 3% thinner than any lower one.
fn expect_no_thinning(counts: [Int]) {
  for i, count in counts {
    for lower in counts[..i] { expect 100 * count >= 97 * lower }
  }
}

const two_quarters: Sound = [(60, 480), (62, 480)]
const short_notes: Sound = [(60, 120), (57, 120), (60, 480), (64, 120)]

test "the climax is the busiest, and far busier than the calm" {
  set_time_limit(120s)
  counts = notes_by_level(two_phrases(each(rising_motif, two_quarters, short_notes)), 100)
  expect_no_thinning(counts)
  expect 10 * counts[5] >= 13 * counts[0]
}

// This keeps a busier climax from being bought with a busier calm.
test "a calm melody has few notes" {
  set_time_limit(120s)
  (motif, usual) = each((rising_motif, 3262), (two_quarters, 2976), (short_notes, 5502))
  expect notes_at(0, two_phrases(motif), 100) <= usual
  expect 100 * notes_at(20, two_phrases(motif), 100) <= 105 * usual
}

// A motif of one to six notes, some of which can be decorated and some not. It's drawn from a fixed
// number, so that the means below are the same on every run.
fn drawn_motif(number: Int) -> Sound {
  pitches: [Pitch; 5] = [60, 62, 64, 65, 67]
  lengths: [Ticks; 10] = [10, 120, 120, 160, 240, 313, 480, 480, 720, 960]
  var rng = random.new(number)
  List.filled_by(1 + number % 6, _ => (pitches[rng.below(5)], lengths[rng.below(10)]))
}

test "raising the intensity doesn't thin the melody, whatever the motif" {
  set_time_limit(120s)
  expect_no_thinning(notes_by_level(two_phrases(drawn_motif(each(0..36))), 25))
}

test "nor does it over chords, in a quotation" {
  set_time_limit(120s)
  chords = [Chord.major(60, 4), Chord.minor(57, 4), Chord.major(53, 4), Chord.major(55, 4)]
  brief = Brief {
    ..with_motif(drawn_motif(each(36..48)), [fresh(16, 62), quote(0, 16, 67)]),
    harmony: Harmony { beats_per_bar: 4, chords },
  }

  expect_no_thinning(notes_by_level(brief, 25))
}
