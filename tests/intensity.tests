import motifs { Brief, Level, Melody, Note, fresh, repeat }
import ./samples { with_plan }

fn mean_pitch(notes: [Note]) -> Int {
  notes.sum(note => note.pitch * note.ticks) / notes.sum(note => note.ticks)
}

test "the climax is higher, busier and louder than the calm on either side" {
  plan = [fresh(16, 64), fresh(16, 67), fresh(16, 64)]

  // A point for each beat makes the curve jump, where a ramp would run across the phrases' edges.
  intensity: List<Level> = List.filled_by(48, i => if 16 <= i < 32 { 100 } else { 0 })
  melody = Melody.grow(Brief { ..with_plan(plan), intensity }, each(0..20))
  climax = melody.phrases[1]
  calm = melody.phrases[each(0, 2)]
  expect mean_pitch(climax) >= mean_pitch(calm) + 4
  expect climax.size > calm.size
  expect climax.all(loud => calm.all(soft => loud.velocity > soft.velocity))
}

test "one phrase swells and fades with the curve, and rises and falls with it" {
  brief = Brief { ..with_plan([fresh(65, 64)]), intensity: [0, 0, 100, 100, 100, 0, 0] }
  notes = Melody.grow(brief, each(0..20)).notes()
  climax = notes.filter(note => 24 * 480 <= note.start < 40 * 480)
  calm = notes.filter(note => note.start < 10 * 480 or note.start >= 54 * 480)
  expect climax.all(loud => calm.all(soft => loud.velocity > soft.velocity))
  expect mean_pitch(climax) >= mean_pitch(calm) + 4
  expect climax.count(note => note.ancestry.detour != 0)
    > calm.count(note => note.ancestry.detour != 0)
}

test "a calm melody isn't decorated" {
  brief = Brief { ..with_plan([fresh(16, 64), fresh(16, 60)]), intensity: [0] }
  expect Melody.grow(brief, each(0..20)).notes().all(note => note.ancestry.detour == 0)
}

test "a melody that's left without a curve is a steady 40" {
  brief = with_plan([fresh(16, 64)])
  expect Melody.grow(brief, 1).notes()
    == Melody.grow(Brief { ..brief, intensity: [40, 40] }, 1).notes()
}

test "a repeat keeps the intensity of its first hearing" {
  melody = Melody.grow(Brief { ..with_plan([fresh(8, 60), repeat(0)]), intensity: [0, 100] }, 1)
  expect melody.phrases[1] == melody.phrases[0]
}
