import motifs { Brief, Harmony, Limits, Melody, Tone, fresh, repeat }
import ./oracle { expect_lawful }
import ./samples { Draft, song, with_plan }

test "a song keeps every rule, whatever the seed" (seed: Int) {
  expect_lawful(Melody.grow(song(), seed))
}

test "any melody that grows keeps every rule" (draft: Draft, seed: Int) {
  melody = Melody.grow(draft.brief(), seed) catch :nothing_fits(_) { return }
  expect_lawful(melody)
}

test "bars alone rule nothing out, and move the accents" (seed: Int) {
  harmony = Harmony { beats_per_bar: each(1, 3, 5) }
  expect_lawful(Melody.grow(Brief { ..song(), harmony }, seed))
}

test "the seed decides the melody" {
  expect Melody.grow(song(), 1) == Melody.grow(song(), 1)
  expect Melody.grow(song(), 1) != Melody.grow(song(), 2)
}

test "an empty plan gives no notes" { expect Melody.grow(with_plan([]), 1).notes().is_empty() }

test "a phrase that's shorter than any note of the motif is one note, cut to fit" {
  brief = Brief { ..with_plan([fresh(1, 64)]), motif: [Tone { pitch: 60, ticks: 5000 }] }
  expect Melody.grow(brief, 1).notes().map(note => (Int(note.pitch), note.ticks)) == [(64, 480)]
}

test "a motif that's out of range is shifted into it" {
  brief = Brief { ..with_plan([fresh(8, 36)]), limits: Limits { low: 28, high: 48, max_leap: 5 } }
  expect_lawful(Melody.grow(brief, 1))
}

test "a phrase that repeats at once joins onto itself" {
  expect_lawful(Melody.grow(with_plan([fresh(8, 79), repeat(0)]), each(0..10)))
}

test "a brief that can't be met names the phrase" {
  expect Melody.grow(with_plan([fresh(8, 55), fresh(1, 79)]), 1) fails :nothing_fits(1)
  expect Melody.grow(with_plan([repeat(0)]), 1) fails :source_not_earlier(0)
}

test "different seeds give different phrases, and not just a few" {
  brief = with_plan([fresh(16, 62), fresh(16, 60)])
  var tunes = [Set<List<Int>>(), Set<List<Int>>()]
  for seed in 0..40 {
    for phrase, notes in Melody.grow(brief, seed).phrases {
      tunes[phrase].add(notes.map(note => Int(note.pitch)))
    }
  }

  expect tunes[0].size >= 30 and tunes[1].size >= 30
}

test "most variants join by a step, even where any leap is allowed" {
  brief = Brief {
    ..with_plan([fresh(64, 60)]),
    limits: Limits { low: 48, high: 84, max_leap: 127 },
  }

  var joins = List<Int>()
  for seed in 0..20 {
    notes = Melody.grow(brief, seed).notes()
    for i in 1..notes.size {
      if notes[i].ancestry.figure_start != notes[i - 1].ancestry.figure_start {
        joins.push((notes[i].pitch - notes[i - 1].pitch).abs())
      }
    }
  }

  expect 4 * joins.count(semitones => semitones is 1 | 2) >= 3 * joins.size
  expect joins.all(semitones => semitones < 12)
}

test "a fresh phrase usually joins the one before it by a step, even where any leap is allowed" {
  plan = [fresh(8, 60), fresh(8, 67), fresh(8, 62), fresh(8, 72), fresh(8, 64), fresh(8, 60)]
  brief = Brief { ..with_plan(plan), limits: Limits { low: 55, high: 79, max_leap: 127 } }
  var joins = List<Int>()
  for seed in 0..20 {
    phrases = Melody.grow(brief, seed).phrases
    for i in 1..phrases.size {
      joins.push((phrases[i][0].pitch - phrases[i - 1][phrases[i - 1].size - 1].pitch).abs())
    }
  }

  expect 4 * joins.count(semitones => semitones is 1 | 2) >= 3 * joins.size
  expect 20 * joins.count(semitones => semitones >= 12) <= joins.size
}
