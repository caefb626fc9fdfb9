// Works out which phrases a regrowth reaches.

import ./brief { Part }

// Returns, for each phrase, whether it's `root` or is made from it, directly or through others.
pub fn reached_from(plan: [Part], root: Size) -> List<Bool> {
  var is_reached = List<Bool>()
  for phrase, part in plan {
    is_reached.push(phrase == root or (part.source() is some(source) and is_reached[source]))
  }

  is_reached
}

// Returns the grown phrase that this one sounds the same as, which is itself unless it's a repeat.
pub fn original_of(plan: [Part], phrase: Size) -> Size {
  var original = phrase
  while plan[original] is :repeat(source) { original = source }
  original
}
