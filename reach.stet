// Works out which phrases an edit reaches, whether it's a regrowth or a change of ending.

import ./brief { Part, original_of }

// Returns, for each phrase, whether a lock holds it. A lock on a repeat holds its source too, since
// the two have to stay identical.
pub fn held_by(plan: [Part], is_locked: [Bool]) -> List<Bool> {
  proved require is_locked.size == plan.size and brief.refers_backward(plan)
  claim result.size == plan.size
  claim every i in 0..plan.size {
    if is_locked[i] { result[i] }
  }

  claim every i, part in plan {
    if result[i] and part is :repeat(source) { result[source] }
  }

  claim every i, part in plan {
    if part is :grown(_) { result[i] == is_tied_to_lock(plan, is_locked, i) }
  }

  claim every i in 0..plan.size {
    if result[i] { is_tied_to_lock(plan, is_locked, i) }
  }

  var is_held = copy is_locked
  for phrase, part in reverse plan {
    invariant every i in 0..plan.size {
      if is_held[i] { is_tied_to_lock(plan, is_locked, i) }
    }

    if is_held[phrase] and part is :repeat(source) { is_held[source] = true }
  }

  prove every i in 0..plan.size {
    if is_held[i] { is_held[original_of(plan, i)] }
  } by {
    holds_original(plan, is_held, i)
  }

  is_held
}

// Returns, for each phrase, whether it's `original` or is made from it, directly or through others.
// A held phrase isn't reached, and shelters those that are made from it, whose source hasn't
// changed.
pub fn reached_from(plan: [Part], original: Size, is_held: [Bool]) -> List<Bool> {
  proved require is_held.size == plan.size and brief.refers_backward(plan)
  claim result.size == plan.size
  claim every i in 0..plan.size {
    if result[i] { not is_held[i] and is_made_from(plan, i, original) }
  }

  claim every i, part in plan {
    if i != original and part is :repeat(source) {
      result[i] == (result[source] and not is_held[i])
    }
  }

  claim every i, part in plan {
    if part is :grown(outline) {
      result[i]
        == (not is_held[i]
          and (i == original or (outline.quotes is some(source) and result[source])))
    }
  }

  var is_reached = List<Bool>()
  for phrase, part in plan {
    is_exposed = phrase == original or (part.source() is some(source) and is_reached[source])
    is_reached.push(is_exposed and not is_held[phrase])
  }

  is_reached
}

// Returns the numbers of the phrases that are reached, in order.
pub fn numbers_of(is_reached: [Bool]) -> List<Size> {
  claim every listed in result { listed < is_reached.size }
  claim every i in 0..is_reached.size { result.has(i) == is_reached[i] }

  var numbers = List<Size>()
  for phrase in 0..is_reached.size {
    if is_reached[phrase] { numbers.push(phrase) }
  }

  numbers
}

// The claims are written in terms of these definitions, which are never compiled.

// Whether a phrase is `original`, or repeats or quotes it, directly or through others.
pub spec fn is_made_from(plan: [Part], phrase: Int, original: Int) -> Bool {
  decreases max(phrase, 0)

  if phrase == original { return true }
  match plan.get(phrase) {
    some(:repeat(source)) => source < phrase and is_made_from(plan, source, original)
    some(:grown(outline)) =>
      outline.quotes is some(source) and source < phrase and is_made_from(plan, source, original)
    none => false
  }
}

// Whether an edit of `original` has to grow this phrase again.
pub spec fn is_due(plan: [Part], is_locked: [Bool], original: Int, phrase: Int) -> Bool {
  decreases max(phrase, 0)

  match plan.get(phrase) {
    some(:repeat(source)) => source < phrase and is_due(plan, is_locked, original, source)
    some(:grown(outline)) => not is_tied_to_lock(plan, is_locked, phrase)
      and (phrase == original
        or (outline.quotes is some(source)
          and source < phrase
          and is_due(plan, is_locked, original, source)))
    none => false
  }
}

// Whether a phrase is locked, or has to stay identical to one that is.
pub spec fn is_tied_to_lock(plan: [Part], is_locked: [Bool], phrase: Int) -> Bool {
  any other in 0..is_locked.size {
    is_locked[other] and original_of(plan, other) == original_of(plan, phrase)
  }
}

// A hold passes along a chain of repeats to the original.
proof fn holds_original(plan: [Part], is_held: [Bool], phrase: Int) {
  require is_held.size == plan.size and 0 <= phrase < plan.size and brief.refers_backward(plan)
  require every i, part in plan {
    if is_held[i] and part is :repeat(source) { is_held[source] }
  }

  decreases phrase
  claim if is_held[phrase] { is_held[original_of(plan, phrase)] }

  if plan[phrase] is :repeat(source) { holds_original(plan, is_held, source) }
}

// A repeat is grown again just when its original is.
pub proof fn repeats_are_due_together(plan: [Part], is_locked: [Bool], original: Int, phrase: Int) {
  decreases max(phrase, 0)
  claim is_due(plan, is_locked, original, phrase)
    == is_due(plan, is_locked, original, original_of(plan, phrase))

  if plan.get(phrase) is some(:repeat(source)) and source < phrase {
    repeats_are_due_together(plan, is_locked, original, source)
  }
}
