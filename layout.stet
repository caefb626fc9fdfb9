// Works out where each phrase of a plan falls, and what it's heard after.

import ./beats { Beats }
import ./brief { Part, originals_of, refers_backward }
import ./scale { Pitch }

// A phrase's place in the melody, starting on the beat `start`. An original also knows each place
// where it's heard, so that it can be made to fit at its repeats too. `follows` has the pitch
// before each of those places, and `heard_at` has the beat on which each starts.
pub data Slot {
  start: Int,
  beats: Beats,
  ending: Pitch,
  follows: List<Pitch> = [],
  heard_at: List<Int> = [],
}

pub fn lay_out(plan: [Part]) -> List<Slot> {
  proved require refers_backward(plan)

  var slots = List<Slot>(), start = 0
  for phrase, original in originals_of(plan) {
    :grown(outline) = plan[original] else panic("an original isn't a repeat")
    slots.push(Slot { start, beats: outline.beats, ending: outline.ending })
    slots[original].heard_at.push(start)
    if phrase > 0 {
      slots[original].follows.push_unique(slots[phrase - 1].ending)
    }

    start += outline.beats
  }

  slots
}
