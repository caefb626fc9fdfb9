// A finished melody, and how one is grown.

part editing, playing

import ./brief {
  Brief, BriefError, Outline, find_original, has_mistake, is_leapt_to, original_of, originals_of,
  refers_backward,
}
import ./edit_error { EditError }
import ./grower { grow_phrases }
import ./harmony { HeardChord, are_heard }
import ./note { Note }
import ./promises { notes_before, start_of }
import ./reach
import ./rules
import ./scale { Pitch }

// `phrases` has the notes of each phrase in the plan, timed from that phrase's own start.
pub type Melody {
  pub readonly brief: Brief,
  pub readonly phrases: List<List<Note>>,
  pub readonly is_locked: List<Bool>,
}
  claim @is_locked.size == @phrases.size and promises.meets_brief(@brief, @phrases)
  claim every notes in @phrases { promises.come_from_motif(@brief, notes) }
  claim refers_backward(@brief.plan)
  claim every i, part in @brief.plan {
    if part is :repeat(source) { @phrases[i] == @phrases[source] }
  }

Melody is Equal

// Grows a melody. The same brief and seed always give the same one.
pub fn Melody.grow(take brief: Brief, seed: Int) -> Melody fails BriefError uses nothing {
  claim if succeeds {
    identical(result.brief, old brief) and not result.is_locked.has(true)
  }

  // A mistake that's named is real, and a brief that has one is never searched.
  claim if fails BriefError(problem) {
    problem is :nothing_fits(_) or has_mistake(old brief, problem)
  }

  claim if succeeds or fails :nothing_fits(_) {
    every mistake: BriefError { not has_mistake(old brief, mistake) }
  }

  // The limit on leaps never shuts the motif out of its own melody. The claim above only rules out
  // a first leap that's too large, since that's how the mistake is defined. This one covers every
  // leap, so it would still catch a slip in that definition.
  claim if succeeds or fails :nothing_fits(_) {
    every i in 0..(old brief).motif.size { not is_leapt_to(old brief, i) }
  }

  brief.check()

  silent = List.filled(brief.plan.size, List<Note>())
  phrases = grow_phrases(brief, silent, List.filled(brief.plan.size, true), seed) catch unfilled {
    fail :nothing_fits(unfilled.phrase)
  }

  check_rules(brief, phrases)
  Melody { is_locked: List.filled(phrases.size, false), brief, phrases }
}

// The search isn't proved, so whatever it proposes is checked before anyone can see it.
fn check_rules(brief: Brief, phrases: [List<Note>]) {
  claim promises.meets_brief(brief, phrases)

  if not rules.are_kept(brief, phrases) { panic("the search proposed notes that break the brief") }
}
