// Decorates a run of notes. An added note takes its time from the note that it decorates, so the
// run's length never changes.

import ./beats { beat }

pub type Ornament =
  | plain
  | passing  // A note that skips to the next gives its end to a note in between.
  | mordent  // The longest note steps up and comes back.
  | running  // Every note but the last gives its end to one that's a step from the next.

// A note that hasn't been shifted into place yet, so its degree may be beyond the scale's ends. An
// added note keeps the degree of the one that it decorates, and sounds `detour` steps from it.
pub data Sketched { degree: Int, ticks: Int, motif_note: Size, detour: Int = 0 }

// Returns none if the ornament finds nothing to decorate, since that would only copy the plain run.
pub fn decorated(notes: [Sketched], ornament: Ornament) -> List<Sketched>? {
  claim if result is some(run) {
    every each in run { comes_from(each, notes, ornament) }
  }

  longest = notes.find_max_by(note => note.ticks)
  var run = List<Sketched>()
  for i, note in notes {
    steps_to_next = notes.get(i + 1).map(next => next.degree - note.degree)
    run.append(match ornament {
      :passing if steps_to_next is some(steps) and steps.abs() > 1 => leading_on(note, steps)
      :running if steps_to_next is some(steps) => leading_on(note, steps)
      :mordent if longest == i => with_mordent(note)
      :plain | :passing | :running | :mordent => [note]
    })
  }

  if ornament is :plain or run.size > notes.size { run } else { none }
}

// Whether a decorated note has the degree and the motif's note of one that was there before.
pub spec fn comes_from(note: Sketched, notes: [Sketched], ornament: Ornament) -> Bool {
  any parent in notes {
    note.degree == parent.degree
      and note.motif_note == parent.motif_note
      and (ornament is not :plain or note.detour == parent.detour)
  }
}

// Gives the note's end to one that's a step from the next. That one stops short across a skip,
// overshoots a single step, and goes above a repeated pitch.
fn leading_on(note: Sketched, steps_to_next: Int) -> List<Sketched> {
  ticks = added_length(note, 2) else return [note]
  detour = match steps_to_next {
    0 => 1
    -1 | 1 => 2 * steps_to_next
    else => steps_to_next - steps_to_next.sign()
  }

  [Sketched { ..note, ticks: note.ticks - ticks }, Sketched { ..note, ticks, detour }]
}

fn with_mordent(note: Sketched) -> List<Sketched> {
  ticks = added_length(note, 3) else return [note]
  [
    Sketched { ..note, ticks },
    Sketched { ..note, ticks, detour: 1 },
    Sketched { ..note, ticks: note.ticks - 2 * ticks },
  ]
}

// Returns the longest of a beat, a half and a quarter that divides the note into at least that many
// pieces. A note that's too short has none, and nor has a triplet, whose rhythm it would blur.
fn added_length(note: Sketched, pieces: Int) -> Int? {
  for ticks in [beat, beat / 2, beat / 4] {
    if note.ticks % ticks == 0 and note.ticks >= pieces * ticks { return ticks }
  }

  none
}
