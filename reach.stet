// Works out which phrases a regrowth reaches.

import ./brief { Part }

// Returns, for each phrase, whether a lock holds it. A lock on a repeat holds its source too, since
// the two have to stay identical.
pub fn held_by(plan: [Part], is_locked: [Bool]) -> List<Bool> {
  var is_held = copy is_locked
  for phrase, part in reverse plan {
    if is_held[phrase] and part is :repeat(source) { is_held[source] = true }
  }

  is_held
}

// Returns, for each phrase, whether it's `root` or is made from it, directly or through others. A
// held phrase isn't reached, and shelters those that are made from it, whose source hasn't changed.
pub fn reached_from(plan: [Part], root: Size, is_held: [Bool]) -> List<Bool> {
  var is_reached = List<Bool>()
  for phrase, part in plan {
    is_exposed = phrase == root or (part.source() is some(source) and is_reached[source])
    is_reached.push(is_exposed and not is_held[phrase])
  }

  is_reached
}

// Returns the grown phrase that this one sounds the same as, which is itself unless it's a repeat.
pub fn original_of(plan: [Part], phrase: Size) -> Size {
  var original = phrase
  while plan[original] is :repeat(source) { original = source }
  original
}
