// Locks a melody's phrases, regrows them and changes their endings.

part of melody

// Keeps a phrase as it is through every regrowth and change of ending, until it's unlocked.
pub fn Melody.lock(edit self, phrase: Int) fails EditError {
  claim fails == not (0 <= phrase < @phrases.size)
  claim every i in 0..@phrases.size { @is_locked[i] == (i == phrase or (old @is_locked)[i]) }
  claim identical(self, Melody { ..old self, is_locked: @is_locked })

  @is_locked[@checked(phrase)] = true
}

pub fn Melody.unlock(edit self, phrase: Int) fails EditError {
  claim fails == not (0 <= phrase < @phrases.size)
  claim every i in 0..@phrases.size { @is_locked[i] == (i != phrase and (old @is_locked)[i]) }
  claim identical(self, Melody { ..old self, is_locked: @is_locked })

  @is_locked[@checked(phrase)] = false
}

fn Melody.checked(self, phrase: Int) -> Size fails EditError {
  if not (0 <= phrase < @phrases.size) { fail :no_such_phrase(phrase) }
  phrase
}

// Grows a phrase again so that it sounds different, and then everything that repeats or quotes it,
// directly or through others, as far as locks allow. For a repeat, it starts from the original. It
// returns the numbers of the phrases that it grew again.
pub fn Melody.regrow(edit self, phrase: Int, seed: Int) -> List<Size> fails EditError uses nothing {
  claim identical(@brief, old @brief) and @is_locked == old @is_locked
  claim if fails { @phrases == old @phrases }
  claim every i in 0..@phrases.size {
    is_related = reach.is_made_from(@brief.plan, i, original_of(@brief.plan, phrase))
    if @is_locked[i] or not is_related { @phrases[i] == (old @phrases)[i] }
  }

  // A caller that refreshes only the phrases that are listed never plays a stale one.
  claim if succeeds {
    every i in 0..@phrases.size { result.has(i) or @phrases[i] == (old @phrases)[i] }
  }

  // The list has the phrase that was asked for, and all that's made from it as far as locks allow.
  claim if succeeds {
    result.has(phrase) and every listed in result { listed < @phrases.size }
  }

  claim if succeeds {
    every i in 0..@phrases.size {
      result.has(i) == reach.is_due(@brief.plan, @is_locked, original_of(@brief.plan, phrase), i)
    }
  }

  // These two refusals are given just when they're true, and every refusal names the phrase.
  spec exists = 0 <= phrase < (old @phrases).size
  claim (fails :no_such_phrase(_)) == not exists
  claim (fails :locked(_)) == (exists and reach.is_tied_to_lock(@brief.plan, @is_locked, phrase))
  claim if fails {
    fails :no_such_phrase(named) | :locked(named) | :no_alternative(named) and named == phrase
  }

  Scope { original, is_reached } = @scope_of_edit(phrase)
  phrases = grow_phrases(@brief, @phrases, is_reached, seed, must_differ: original) catch unfilled {
    if unfilled.phrase == original { fail :no_alternative(phrase) }
    panic("a phrase that fits its brief has a way to grow, whatever it quotes")
  }

  check_rules(@brief, phrases)
  @phrases = phrases
  reach.numbers_of(is_reached)
}

// Grows a phrase again to end on another pitch, which its brief has from then on. For a repeat,
// that changes the original's ending. It grows the same phrases as `regrow` and returns their
// numbers, or an empty list if the phrase already ends on that pitch.
pub fn Melody.change_ending(edit self, phrase: Int, ending: Pitch, seed: Int) -> List<Size>
    fails EditError uses nothing {
  spec was = old @brief
  spec original = original_of(was.plan, phrase)
  spec is_same = promises.is_ending_of(was.plan, phrase, ending)

  claim @is_locked == old @is_locked
  claim if fails or is_same { identical(self, old self) }

  // The brief has the new ending, which later regrowths have to meet, and is otherwise as it was.
  claim if succeeds { promises.has_new_ending(@brief, was, original, ending) }

  // The phrase and all that are identical to it end on the new note, and the rest as they did.
  claim if succeeds {
    every i, notes in @phrases {
      last = notes[notes.size - 1]
      if original_of(was.plan, i) == original {
        last.pitch == ending
      } else {
        promises.is_ending_of(was.plan, i, last.pitch)
      }
    }
  }

  // The list is a regrowth's, unless there's nothing to do, and no other phrase changes.
  claim if succeeds {
    result.has(phrase) == not is_same and every listed in result { listed < @phrases.size }
  }

  claim if succeeds {
    every i in 0..@phrases.size {
      result.has(i) == (not is_same and reach.is_due(was.plan, @is_locked, original, i))
    }
  }

  claim if succeeds {
    every i in 0..@phrases.size { result.has(i) or @phrases[i] == (old @phrases)[i] }
  }

  claim every i in 0..@phrases.size {
    is_related = reach.is_made_from(was.plan, i, original)
    if @is_locked[i] or not is_related { @phrases[i] == (old @phrases)[i] }
  }

  // The first of these refusals that applies is given, and it names the phrase.
  claim if not (0 <= phrase < was.plan.size) {
    fails :no_such_phrase(named) and named == phrase
  } else if reach.is_tied_to_lock(was.plan, @is_locked, phrase) {
    fails :locked(named) and named == phrase
  } else if not was.scale.has(ending) {
    fails :ending_not_in_scale(named) and named == phrase
  } else if not (was.limits.low <= ending <= was.limits.high) {
    fails :ending_out_of_range(named) and named == phrase
  } else if is_same {
    succeeds
  } else if any i in 0..was.plan.size { is_in_the_way(old self, original, ending, i) } {
    fails :next_too_far(named, next)
      and named == phrase
      and is_in_the_way(old self, original, ending, next)
      and every i in 0..next { not is_in_the_way(old self, original, ending, i) }
  } else {
    succeeds or (fails :nothing_fits(named) and named == phrase)
  }

  scope = @scope_of_edit(phrase)
  if not @brief.scale.has(ending) { fail :ending_not_in_scale(phrase) }
  if not @brief.limits.allows_pitch(ending) { fail :ending_out_of_range(phrase) }

  :grown(outline) = @brief.plan[scope.original] else panic("an original isn't a repeat")
  if outline.ending == ending { return [] }

  if @first_in_the_way(scope, ending) is some(next) { fail :next_too_far(phrase, next) }

  var brief = copy @brief
  brief.plan[scope.original] = :grown(Outline { ..outline, ending })
  phrases = grow_phrases(brief, @phrases, scope.is_reached, seed) catch _ {
    fail :nothing_fits(phrase)
  }

  check_rules(brief, phrases)
  @brief = brief
  @phrases = phrases
  reach.numbers_of(scope.is_reached)
}

// Whether a phrase comes just after a place where the original is heard, would stay as it is, and
// starts too large a leap from this ending.
spec fn is_in_the_way(melody: Melody, original: Int, ending: Pitch, phrase: Int) -> Bool {
  1 <= phrase < melody.phrases.size
    and original_of(melody.brief.plan, phrase - 1) == original
    and not reach.is_due(melody.brief.plan, melody.is_locked, original, phrase)
    and (melody.phrases[phrase][0].pitch - ending).abs() > melody.brief.limits.max_leap
}

// The search joins a phrase onto the ending before it. One that stays as it was had no such chance,
// and may start too far from a new ending.
fn Melody.first_in_the_way(self, scope: Scope, ending: Pitch) -> Size? {
  originals = originals_of(@brief.plan)
  for phrase in 1..@phrases.size {
    if originals[phrase - 1] != scope.original or scope.is_reached[phrase] { continue }
    if not @brief.limits.allows_leap(ending, @phrases[phrase][0].pitch) { return phrase }
  }

  none
}

// What an edit of one phrase takes in. It starts from that phrase's `original`, and `is_reached`
// says whether each phrase has to be grown again.
data Scope { original: Size, is_reached: List<Bool> }

fn Melody.scope_of_edit(self, phrase: Int) -> Scope fails EditError {
  original = find_original(@brief.plan, @checked(phrase))
  is_held = reach.held_by(@brief.plan, @is_locked)
  if is_held[original] { fail :locked(phrase) }

  is_reached = reach.reached_from(@brief.plan, original, is_held)
  prove every i in 0..@phrases.size {
    is_reached[i] == reach.is_due(@brief.plan, @is_locked, original, i)
  }

  prove is_reached[phrase] by {
    reach.repeats_are_due_together(@brief.plan, @is_locked, original, phrase)
  }

  Scope { original, is_reached }
}
