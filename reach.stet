// Works out which phrases a regrowth reaches.

import ./brief { Part }

// Returns, for each phrase, whether a lock holds it. A lock on a repeat holds its source too, since
// the two have to stay identical.
pub fn held_by(plan: [Part], is_locked: [Bool]) -> List<Bool> {
  proved require is_locked.size == plan.size and brief.refers_backward(plan)
  claim result.size == plan.size
  claim every i in 0..plan.size {
    if is_locked[i] { result[i] }
  }

  claim every i, part in plan {
    if result[i] and part is :repeat(source) { result[source] }
  }

  var is_held = copy is_locked
  for phrase, part in reverse plan {
    if is_held[phrase] and part is :repeat(source) { is_held[source] = true }
  }

  is_held
}

// Returns, for each phrase, whether it's `root` or is made from it, directly or through others. A
// held phrase isn't reached, and shelters those that are made from it, whose source hasn't changed.
pub fn reached_from(plan: [Part], root: Size, is_held: [Bool]) -> List<Bool> {
  proved require is_held.size == plan.size and brief.refers_backward(plan)
  claim result.size == plan.size
  claim every i in 0..plan.size {
    if result[i] { not is_held[i] and is_made_from(plan, i, root) }
  }

  claim every i, part in plan {
    if i != root and part is :repeat(source) { result[i] == (result[source] and not is_held[i]) }
  }

  var is_reached = List<Bool>()
  for phrase, part in plan {
    is_exposed = phrase == root or (part.source() is some(source) and is_reached[source])
    is_reached.push(is_exposed and not is_held[phrase])
  }

  is_reached
}

// Returns the grown phrase that this one sounds the same as, which is itself unless it's a repeat.
pub fn original_of(plan: [Part], phrase: Size) -> Size {
  proved require phrase < plan.size and brief.refers_backward(plan)
  claim result == first_hearing(plan, phrase) and result < plan.size and plan[result] is :grown(_)

  var original = phrase
  while plan[original] is :repeat(source) { original = source }

  original
}

// The claims are written in terms of these definitions, which are never compiled.

// Whether a phrase is `root`, or repeats or quotes it, directly or through others.
pub spec fn is_made_from(plan: [Part], phrase: Int, root: Int) -> Bool {
  decreases max(phrase, 0)

  if phrase == root { return true }
  match plan.get(phrase) {
    some(:repeat(source)) => source < phrase and is_made_from(plan, source, root)
    some(:grown(outline)) =>
      outline.quotes is some(source) and source < phrase and is_made_from(plan, source, root)
    none => false
  }
}

pub spec fn first_hearing(plan: [Part], phrase: Int) -> Int {
  decreases max(phrase, 0)

  if plan.get(phrase) is some(:repeat(source)) and source < phrase {
    first_hearing(plan, source)
  } else {
    phrase
  }
}
