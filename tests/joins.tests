// Variants and phrases join without too large a leap, and by a step if they can.

import motifs { Brief, Limits, Melody, fresh, repeat }
import ./oracle { expect_lawful }
import ./samples { with_plan }

test "a phrase that repeats at once joins onto itself" {
  expect_lawful(Melody.grow(with_plan([fresh(8, 79), repeat(0)]), each(0..10)))
}

test "most variants join by a step, even where any leap is allowed" {
  brief = Brief {
    ..with_plan([fresh(64, 60)]),
    limits: Limits { low: 48, high: 84, max_leap: 127 },
  }

  var joins = List<Int>()
  for seed in 0..20 {
    notes = Melody.grow(brief, seed).notes()
    for i in 1..notes.size {
      if notes[i].ancestry.figure_start != notes[i - 1].ancestry.figure_start {
        joins.push((notes[i].pitch - notes[i - 1].pitch).abs())
      }
    }
  }

  expect 4 * joins.count(semitones => semitones is 1 | 2) >= 3 * joins.size
  expect joins.all(semitones => semitones < 12)
}

test "a fresh phrase usually joins the one before it by a step, even where any leap is allowed" {
  plan = [fresh(8, 60), fresh(8, 67), fresh(8, 62), fresh(8, 72), fresh(8, 64), fresh(8, 60)]
  brief = Brief { ..with_plan(plan), limits: Limits { low: 55, high: 79, max_leap: 127 } }
  var joins = List<Int>()
  for seed in 0..20 {
    phrases = Melody.grow(brief, seed).phrases
    for i in 1..phrases.size {
      joins.push((phrases[i][0].pitch - phrases[i - 1][phrases[i - 1].size - 1].pitch).abs())
    }
  }

  expect 4 * joins.count(semitones => semitones is 1 | 2) >= 3 * joins.size
  expect 20 * joins.count(semitones => semitones >= 12) <= joins.size
}
