// A finished melody.

import ./brief {
  Brief, BriefError, Outline, find_original, has_mistake, is_leapt_to, original_of, originals_of,
  refers_backward,
}
import ./chart
import ./grower { grow_phrases }
import ./harmony { Harmony, HeardChord, are_heard }
import ./note { Note }
import ./promises { notes_before, start_of }
import ./reach
import ./rules
import ./scale { Pitch }

// `phrases` has the notes of each phrase in the plan, timed from that phrase's own start.
pub type Melody {
  pub readonly brief: Brief,
  pub readonly phrases: List<List<Note>>,
  pub readonly is_locked: List<Bool>,
}
  claim @is_locked.size == @phrases.size and promises.meets_brief(@brief, @phrases)
  claim every notes in @phrases { promises.come_from_motif(@brief, notes) }
  claim refers_backward(@brief.plan)
  claim every i, part in @brief.plan {
    if part is :repeat(source) { @phrases[i] == @phrases[source] }
  }

Melody is Equal

// Why a melody can't be changed as asked. Each case holds the number that was given, and
// `next_too_far` then has that of the first phrase that's in the way of a new ending.
pub type EditError =
  | no_such_phrase(Int)
  | locked(Int)
  | no_alternative(Int)
  | ending_not_in_scale(Int)
  | ending_out_of_range(Int)
  | nothing_fits(Int)
  | next_too_far(Int, Size)

EditError is Shown {
  fn text(self) -> Text {
    match self {
      :no_such_phrase(phrase) => "there's no phrase {phrase}"
      :locked(phrase) => "phrase {phrase} is locked, or is identical to one that is"
      :no_alternative(phrase) => "nothing else fits in place of phrase {phrase}"
      :ending_not_in_scale(phrase) => "the new ending of phrase {phrase} isn't in the scale"
      :ending_out_of_range(phrase) =>
        "the new ending of phrase {phrase} is outside the allowed range"
      :nothing_fits(phrase) => "nothing fits if phrase {phrase} ends on that note"
      :next_too_far(phrase, next) =>
        "phrase {next} starts too large a leap from the new ending of phrase {phrase}"
    }
  }
}

// Grows a melody. The same brief and seed always give the same one.
pub fn Melody.grow(take brief: Brief, seed: Int) -> Melody fails BriefError uses nothing {
  claim if succeeds {
    identical(result.brief, old brief) and not result.is_locked.has(true)
  }

  // A mistake that's named is real, and a brief that has one is never searched.
  claim if fails BriefError(problem) {
    problem is :nothing_fits(_) or has_mistake(old brief, problem)
  }

  claim if succeeds or fails :nothing_fits(_) {
    every mistake: BriefError { not has_mistake(old brief, mistake) }
  }

  // The limit on leaps never shuts the motif out of its own melody.
  claim if succeeds or fails :nothing_fits(_) {
    every i in 0..(old brief).motif.size { not is_leapt_to(old brief, i) }
  }

  brief.check()

  silent = List.filled(brief.plan.size, List<Note>())
  phrases = grow_phrases(brief, silent, List.filled(brief.plan.size, true), seed) catch unfilled {
    fail :nothing_fits(unfilled.phrase)
  }

  check_rules(brief, phrases)
  Melody { is_locked: List.filled(phrases.size, false), brief, phrases }
}

// Keeps a phrase as it is through every regrowth and change of ending, until it's unlocked.
pub fn Melody.lock(edit self, phrase: Int) fails EditError {
  claim fails == not (0 <= phrase < @phrases.size)
  claim every i in 0..@phrases.size { @is_locked[i] == (i == phrase or (old @is_locked)[i]) }
  claim identical(self, Melody { ..old self, is_locked: @is_locked })

  @is_locked[@checked(phrase)] = true
}

pub fn Melody.unlock(edit self, phrase: Int) fails EditError {
  claim fails == not (0 <= phrase < @phrases.size)
  claim every i in 0..@phrases.size { @is_locked[i] == (i != phrase and (old @is_locked)[i]) }
  claim identical(self, Melody { ..old self, is_locked: @is_locked })

  @is_locked[@checked(phrase)] = false
}

fn Melody.checked(self, phrase: Int) -> Size fails EditError {
  if not (0 <= phrase < @phrases.size) { fail :no_such_phrase(phrase) }
  phrase
}

// Grows a phrase again so that it sounds different, and then everything that repeats or quotes it,
// directly or through others, as far as locks allow. For a repeat, it starts from the original. It
// returns the numbers of the phrases that it grew again.
pub fn Melody.regrow(edit self, phrase: Int, seed: Int) -> List<Size> fails EditError uses nothing {
  claim identical(@brief, old @brief) and @is_locked == old @is_locked
  claim if fails { @phrases == old @phrases }
  claim every i in 0..@phrases.size {
    is_related = reach.is_made_from(@brief.plan, i, original_of(@brief.plan, phrase))
    if @is_locked[i] or not is_related { @phrases[i] == (old @phrases)[i] }
  }

  // A caller that refreshes only the phrases that are listed never plays a stale one.
  claim if succeeds {
    every i in 0..@phrases.size { result.has(i) or @phrases[i] == (old @phrases)[i] }
  }

  // The list has the phrase that was asked for, and all that's made from it as far as locks allow.
  claim if succeeds {
    result.has(phrase) and every listed in result { listed < @phrases.size }
  }

  claim if succeeds {
    every i in 0..@phrases.size {
      result.has(i) == reach.is_due(@brief.plan, @is_locked, original_of(@brief.plan, phrase), i)
    }
  }

  // These two refusals are given just when they're true, and every refusal names the phrase.
  spec exists = 0 <= phrase < (old @phrases).size
  claim (fails :no_such_phrase(_)) == not exists
  claim (fails :locked(_)) == (exists and reach.is_tied_to_lock(@brief.plan, @is_locked, phrase))
  claim if fails {
    fails :no_such_phrase(named) | :locked(named) | :no_alternative(named) and named == phrase
  }

  Scope { original, is_reached } = @scope_of_edit(phrase)
  phrases = grow_phrases(@brief, @phrases, is_reached, seed, must_differ: original) catch unfilled {
    if unfilled.phrase == original { fail :no_alternative(phrase) }
    panic("a phrase that fits its brief has a way to grow, whatever it quotes")
  }

  check_rules(@brief, phrases)
  @phrases = phrases
  reach.numbers_of(is_reached)
}

// Grows a phrase again to end on another pitch, which its brief has from then on. For a repeat,
// that changes the original's ending. It grows the same phrases as `regrow` and returns their
// numbers, or an empty list if the phrase already ends on that pitch.
pub fn Melody.change_ending(edit self, phrase: Int, ending: Pitch, seed: Int) -> List<Size>
    fails EditError uses nothing {
  spec was = old @brief
  spec original = original_of(was.plan, phrase)
  spec is_same = promises.is_ending_of(was.plan, phrase, ending)

  claim @is_locked == old @is_locked
  claim if fails or is_same { identical(self, old self) }

  // The brief has the new ending, which later regrowths have to meet, and is otherwise as it was.
  claim if succeeds { promises.has_new_ending(@brief, was, original, ending) }

  // The phrase and all that are identical to it end on the new note, and the rest as they did.
  claim if succeeds {
    every i, notes in @phrases {
      last = notes[notes.size - 1]
      if original_of(was.plan, i) == original {
        last.pitch == ending
      } else {
        promises.is_ending_of(was.plan, i, last.pitch)
      }
    }
  }

  // The list is a regrowth's, unless there's nothing to do, and no other phrase changes.
  claim if succeeds {
    result.has(phrase) == not is_same and every listed in result { listed < @phrases.size }
  }

  claim if succeeds {
    every i in 0..@phrases.size {
      result.has(i) == (not is_same and reach.is_due(was.plan, @is_locked, original, i))
    }
  }

  claim if succeeds {
    every i in 0..@phrases.size { result.has(i) or @phrases[i] == (old @phrases)[i] }
  }

  claim every i in 0..@phrases.size {
    is_related = reach.is_made_from(was.plan, i, original)
    if @is_locked[i] or not is_related { @phrases[i] == (old @phrases)[i] }
  }

  // The first of these refusals that applies is given, and it names the phrase.
  claim if not (0 <= phrase < was.plan.size) {
    fails :no_such_phrase(named) and named == phrase
  } else if reach.is_tied_to_lock(was.plan, @is_locked, phrase) {
    fails :locked(named) and named == phrase
  } else if not was.scale.has(ending) {
    fails :ending_not_in_scale(named) and named == phrase
  } else if not (was.limits.low <= ending <= was.limits.high) {
    fails :ending_out_of_range(named) and named == phrase
  } else if is_same {
    succeeds
  } else if any i in 0..was.plan.size { is_in_the_way(old self, original, ending, i) } {
    fails :next_too_far(named, next)
      and named == phrase
      and is_in_the_way(old self, original, ending, next)
      and every i in 0..next { not is_in_the_way(old self, original, ending, i) }
  } else {
    succeeds or (fails :nothing_fits(named) and named == phrase)
  }

  scope = @scope_of_edit(phrase)
  if not @brief.scale.has(ending) { fail :ending_not_in_scale(phrase) }
  if not @brief.limits.allows_pitch(ending) { fail :ending_out_of_range(phrase) }

  :grown(outline) = @brief.plan[scope.original] else panic("an original isn't a repeat")
  if outline.ending == ending { return [] }

  if @first_in_the_way(scope, ending) is some(next) { fail :next_too_far(phrase, next) }

  var brief = copy @brief
  brief.plan[scope.original] = :grown(Outline { ..outline, ending })
  phrases = grow_phrases(brief, @phrases, scope.is_reached, seed) catch _ {
    fail :nothing_fits(phrase)
  }

  check_rules(brief, phrases)
  @brief = brief
  @phrases = phrases
  reach.numbers_of(scope.is_reached)
}

// Whether a phrase comes just after a place where the original is heard, would stay as it is, and
// starts too large a leap from this ending.
spec fn is_in_the_way(melody: Melody, original: Int, ending: Pitch, phrase: Int) -> Bool {
  1 <= phrase < melody.phrases.size
    and original_of(melody.brief.plan, phrase - 1) == original
    and not reach.is_due(melody.brief.plan, melody.is_locked, original, phrase)
    and (melody.phrases[phrase][0].pitch - ending).abs() > melody.brief.limits.max_leap
}

// The search joins a phrase onto the ending before it. One that stays as it was had no such chance,
// and may start too far from a new ending.
fn Melody.first_in_the_way(self, scope: Scope, ending: Pitch) -> Size? {
  originals = originals_of(@brief.plan)
  for phrase in 1..@phrases.size {
    if originals[phrase - 1] != scope.original or scope.is_reached[phrase] { continue }
    if not @brief.limits.allows_leap(ending, @phrases[phrase][0].pitch) { return phrase }
  }

  none
}

// What an edit of one phrase takes in. It starts from that phrase's `original`, and `is_reached`
// says whether each phrase has to be grown again.
data Scope { original: Size, is_reached: List<Bool> }

fn Melody.scope_of_edit(self, phrase: Int) -> Scope fails EditError {
  original = find_original(@brief.plan, @checked(phrase))
  is_held = reach.held_by(@brief.plan, @is_locked)
  if is_held[original] { fail :locked(phrase) }

  is_reached = reach.reached_from(@brief.plan, original, is_held)
  prove every i in 0..@phrases.size {
    is_reached[i] == reach.is_due(@brief.plan, @is_locked, original, i)
  }

  prove is_reached[phrase] by {
    reach.repeats_are_due_together(@brief.plan, @is_locked, original, phrase)
  }

  Scope { original, is_reached }
}

// The search isn't proved, so whatever it proposes is checked before anyone can see it.
fn check_rules(brief: Brief, phrases: [List<Note>]) {
  claim promises.meets_brief(brief, phrases)

  if not rules.are_kept(brief, phrases) { panic("the search proposed notes that break the brief") }
}

// Returns all of the notes in order, timed from the start of the melody.
pub fn Melody.notes(self) -> List<Note> {
  // They're the phrases' notes and no others, and each phrase starts when the plan says.
  claim result.size == notes_before(@phrases, @phrases.size)
  claim every i, phrase in @phrases {
    promises.has_phrase(result, notes_before(@phrases, i), phrase, start_of(@brief.plan, i))
  }

  // What's played has no gap, overlap, stray note or large leap, even from one phrase to the next.
  claim promises.fills(result, start_of(@brief.plan, @phrases.size))
  claim promises.is_within_limits(@brief, result) and promises.come_from_motif(@brief, result)

  // Nothing has been cut or divided into a note that's too short to hear.
  claim promises.can_be_heard(@brief, result)

  // The note that's heard on a strong beat belongs to the chord.
  claim promises.fits_chords(@brief, result, 0)

  // Every phrase ends on time, and on the note that was asked for, which lasts at least a
  // sixteenth.
  claim every i in 0..@phrases.size {
    result.get(notes_before(@phrases, i + 1) - 1) is some(last)
      and last.start + last.ticks == start_of(@brief.plan, i + 1)
      and promises.is_ending_of(@brief.plan, i, last.pitch)
      and last.ticks >= 120
  }

  var timed = List<Note>(), phrase_start = 0
  for number, phrase in @phrases {
    invariant phrase_start == start_of(@brief.plan, number)
    invariant phrase_start == promises.ticks_before(@phrases, number)
    invariant timed.size == notes_before(@phrases, number)

    // Each phrase so far is in its place.
    invariant every i in 0..number {
      promises.has_phrase(timed, notes_before(@phrases, i), @phrases[i], start_of(@brief.plan, i))
    }

    // What's laid out so far ends on the note that the next phrase was checked to join onto.
    invariant if number > 0 {
      timed.size > 0
        and timed[timed.size - 1].pitch == @phrases[number - 1][@phrases[number - 1].size - 1].pitch
    }

    proof is_as_planned(self, number)
    spec before = timed
    for at, each in phrase {
      invariant every k in 0..before.size { timed[k] == before[k] }
      invariant every k in 0..at {
        promises.is_delayed(timed[before.size + k], phrase[k], phrase_start)
      }

      invariant promises.fills(timed, phrase_start + promises.end_of(phrase[..at]))

      timed.push(Note { ..each, start: phrase_start + each.start })
    }

    phrase_start += phrase[phrase.size - 1].end()
  }

  timed
}

// Returns the chords in the order that they're heard, timed from the start of the melody. The last
// is cut at its end.
pub fn Melody.chords(self) -> List<HeardChord> {
  claim if @brief.harmony is some(given) and given.chords.size > 0 {
    are_heard(result, given.chords, start_of(@brief.plan, @phrases.size))
  } else {
    result.is_empty()
  }

  given = @brief.harmony else return []
  var end = 0
  for number, phrase in @phrases {
    proof is_as_planned(self, number)
    end += phrase[phrase.size - 1].end()
  }

  given.heard_until(end)
}

// If you play `notes()` over `chords()`, they never clash as a bar or a chord begins.
pub proof fn never_clashes(melody: Melody, given: Harmony, i: Size, each: Note, beat_number: Int) {
  require melody.brief.harmony == given
  require i < melody.chords().size and melody.notes().has(each)

  spec heard = melody.chords()[i]
  spec tick = beat_number * 480

  require heard.start <= tick < heard.start + heard.ticks
  require each.start <= tick < each.start + each.ticks
  require tick == heard.start or beat_number % given.beats_per_bar == 0

  claim scale.is_listed(heard.root, heard.semitones, each.pitch)

  spec end = start_of(melody.brief.plan, melody.phrases.size)
  chart.is_as_heard(melody.chords(), given.chords, end, i, beat_number)
}

// A repeat has the length and the ending of its original, since it's identical to it.
proof fn is_as_planned(melody: Melody, phrase: Int) {
  require 0 <= phrase < melody.phrases.size
  decreases phrase

  spec notes = melody.phrases[phrase]
  claim notes.size >= 1 and promises.fills(notes, promises.length_of(melody.brief.plan, phrase))
  claim promises.is_ending_of(melody.brief.plan, phrase, notes[notes.size - 1].pitch)

  if melody.brief.plan[phrase] is :repeat(source) { is_as_planned(melody, source) }
}
