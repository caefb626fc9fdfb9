// The terms in which the claims state a melody's rules. None of this is compiled.

import ./brief { Brief, Outline, Part, original_of }
import ./chart
import ./harmony { Harmony }
import ./note { Note }
import ./scale { Pitch }
import ./variants

// Whether every phrase keeps to the brief, apart from a repeat's being identical to its source.
pub spec fn meets_brief(wanted: Brief, phrases: [List<Note>]) -> Bool {
  phrases.size == wanted.plan.size
    and (every notes in phrases { notes.size >= 1 and is_within_limits(wanted, notes) })
    and (every notes in phrases { can_be_heard(wanted, notes) })
    and (every notes in phrases { notes[notes.size - 1].ticks >= 120 })
    and (every i in 1..phrases.size {
      is_small_leap(wanted, phrases[i - 1][phrases[i - 1].size - 1], phrases[i][0])
    })
    and (every i, notes in phrases { fits_chords(wanted, notes, ticks_before(phrases, i)) })
    and every i, part in wanted.plan {
      if part is :grown(outline) {
        fills(phrases[i], outline.beats * 480)
          and phrases[i][phrases[i].size - 1].pitch == outline.ending
      }
    }
}

// Whether the notes last from 0 to `ticks`, with no gap and no overlap.
pub spec fn fills(notes: [Note], ticks: Int) -> Bool {
  end_of(notes) == ticks
    and (notes.size == 0 or notes[0].start == 0)
    and (every each in notes { each.ticks > 0 })
    and every i in 1..notes.size { notes[i].start == notes[i - 1].start + notes[i - 1].ticks }
}

pub spec fn end_of(notes: [Note]) -> Int {
  if notes.size == 0 { 0 } else { notes[notes.size - 1].start + notes[notes.size - 1].ticks }
}

// Whether the notes are in the range and the scale, with no leap that's too large.
pub spec fn is_within_limits(wanted: Brief, notes: [Note]) -> Bool {
  (every each in notes {
    wanted.limits.low <= each.pitch <= wanted.limits.high and wanted.scale.has(each.pitch)
  }) and every i in 1..notes.size { is_small_leap(wanted, notes[i - 1], notes[i]) }
}

pub spec fn is_small_leap(wanted: Brief, before: Note, after: Note) -> Bool {
  -wanted.limits.max_leap <= after.pitch - before.pitch <= wanted.limits.max_leap
}

// Whether each note lasts for a sixteenth, or else for as long as the motif's note that it's from.
pub spec fn can_be_heard(wanted: Brief, notes: [Note]) -> Bool {
  every each in notes {
    each.ticks >= 120
      or (wanted.motif.get(each.ancestry.motif_note) is some(tone) and each.ticks >= tone.ticks)
  }
}

// Whether the notes belong to the chord of each strong beat that they sound on, if they're played
// `delay` ticks into the melody.
pub spec fn fits_chords(wanted: Brief, notes: [Note], delay: Int) -> Bool {
  if wanted.harmony is some(given) {
    every each in notes { can_sound(given, each.pitch, delay + each.start, each.ticks) }
  }
}

// A note sounds on each beat that begins while it lasts, whether it's struck there or held into it.
pub spec fn can_sound(given: Harmony, pitch: Int, start: Int, ticks: Int) -> Bool {
  every beat_number: Int {
    if start <= beat_number * 480 < start + ticks { suits_beat(given, pitch, beat_number) }
  }
}

pub spec fn suits_beat(given: Harmony, pitch: Int, beat_number: Int) -> Bool {
  every i, chord in given.chords {
    if chart.is_played_on(given.chords, i, beat_number) and chart.is_strong(given, i, beat_number) {
      scale.is_listed(chord.root, chord.semitones, pitch)
    }
  }
}

// Whether each note has the pitch that its ancestry leads to from the motif.
pub spec fn come_from_motif(wanted: Brief, notes: [Note]) -> Bool {
  every each in notes {
    variants.gives_pitch(
      wanted.motif, wanted.scale, each.ancestry.recipe, each.ancestry.motif_note,
      each.ancestry.detour, each.pitch,
    )
  }
}

// The ticks that the plan gives a phrase. A repeat has those of its original.
pub spec fn length_of(plan: [Part], phrase: Int) -> Int {
  if plan.get(original_of(plan, phrase)) is some(:grown(outline)) { outline.beats * 480 } else { 0 }
}

pub spec fn is_ending_of(plan: [Part], phrase: Int, pitch: Int) -> Bool {
  plan.get(original_of(plan, phrase)) is some(:grown(outline)) and outline.ending == pitch
}

// Whether a grown phrase has this ending, and the brief is otherwise just as it was.
pub spec fn has_new_ending(now: Brief, was: Brief, phrase: Int, ending: Pitch) -> Bool {
  identical(now, Brief { ..was, plan: now.plan })
    and now.plan.size == was.plan.size
    and (every i, part in was.plan { i == phrase or now.plan[i] == part })
    and was.plan.get(phrase) is some(:grown(outline))
    and now.plan[phrase] == :grown(Outline { ..outline, ending })
}

// The tick on which the plan has a phrase start. For the one after the last, it's the melody's end.
pub spec fn start_of(plan: [Part], phrase: Int) -> Int {
  if phrase <= 0 { 0 } else { start_of(plan, phrase - 1) + length_of(plan, phrase - 1) }
}

// The ticks that are played before a phrase.
pub spec fn ticks_before(phrases: [List<Note>], phrase: Int) -> Int {
  if 0 < phrase <= phrases.size {
    ticks_before(phrases, phrase - 1) + end_of(phrases[phrase - 1])
  } else {
    0
  }
}

// The number of notes that are played before a phrase.
pub spec fn notes_before(phrases: [List<Note>], phrase: Int) -> Int {
  claim result >= 0

  if 0 < phrase <= phrases.size {
    notes_before(phrases, phrase - 1) + phrases[phrase - 1].size
  } else {
    0
  }
}

// Whether `played` has a phrase's notes from the index `at` on, changed only by starting later.
pub spec fn has_phrase(played: [Note], at: Int, phrase: [Note], delay: Int) -> Bool {
  0 <= at
    and at + phrase.size <= played.size
    and every i, each in phrase { is_delayed(played[at + i], each, delay) }
}

pub spec fn is_delayed(played: Note, written: Note, delay: Int) -> Bool {
  played.start == written.start + delay and Note { ..played, start: written.start } == written
}
