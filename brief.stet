// What the user asks for, and the mistakes that it can have.

import ./beats { Beats }
import ./curve { Level }
import ./harmony { Harmony, shares_note }
import ./scale { Pitch, Scale }
import ./variants { Limits, Tone }

// A phrase to grow. If it quotes another, it starts out as that one did, and then goes its own way.
pub data Outline { beats: Beats, ending: Pitch, quotes: Size? = none }

// One phrase of a plan. Phrases are numbered from 0, and may refer only to earlier ones.
pub type Part = grown(Outline) | repeat(Size)

pub data Brief {
  motif: List<Tone>,
  scale: Scale,
  limits: Limits,
  plan: List<Part>,
  intensity: List<Level> = [40],  // Spread evenly from the melody's first beat to its last.
  harmony: Harmony? = none,
}

// Why a brief can't be turned into a melody. Each number is that of the note, phrase or chord at
// fault.
pub type BriefError =
  | empty_motif
  | motif_note_not_in_scale(Size)
  | empty_range
  | empty_curve
  | ending_not_in_scale(Size)
  | ending_out_of_range(Size)
  | source_not_earlier(Size)
  | nothing_fits(Size)
  | chord_not_in_scale(Size)
  | motif_leap_too_large(Size)

BriefError is Shown {
  fn text(self) -> Text {
    match self {
      :empty_motif => "the motif has no notes"
      :motif_note_not_in_scale(note) => "note {note} of the motif isn't in the scale"
      :empty_range => "the lowest pitch allowed is above the highest"
      :empty_curve => "the intensity curve has no points"
      :ending_not_in_scale(phrase) => "phrase {phrase} ends on a note that isn't in the scale"
      :ending_out_of_range(phrase) => "phrase {phrase} ends outside the allowed range"
      :source_not_earlier(phrase) => "phrase {phrase} refers to one that doesn't come before it"
      :nothing_fits(phrase) =>
        "no variants fill phrase {phrase} and reach its ending within the limits"
      :chord_not_in_scale(chord) => "chord {chord} has no note in the scale"
      :motif_leap_too_large(note) =>
        "note {note} of the motif is reached by a leap that's larger than allowed"
    }
  }
}

// The phrase that this one is made from, if any.
pub fn Part.source(self) -> Size? {
  match self {
    :grown(outline) => outline.quotes
    :repeat(source) => source
  }
}

pub spec fn refers_backward(plan: [Part]) -> Bool {
  every phrase, part in plan {
    if part.source() is some(source) { source < phrase }
  }
}

// A phrase's original is the grown phrase that it sounds the same as, which is itself unless it's a
// repeat.
pub spec fn original_of(plan: [Part], phrase: Int) -> Int {
  decreases max(phrase, 0)
  claim if phrase >= 0 { 0 <= result <= phrase }

  if plan.get(phrase) is some(:repeat(source)) and source < phrase {
    original_of(plan, source)
  } else {
    phrase
  }
}

// Follows a chain of repeats to its original. `known` may have the originals of the plan's first
// phrases, so that the chain needn't be followed through those.
pub fn find_original(plan: [Part], phrase: Size, known: [Size] = []) -> Size {
  proved require phrase < plan.size and refers_backward(plan)
  proved require every i, each in known { each == original_of(plan, i) }
  proved require every each in known { each < plan.size and plan[each] is :grown(_) }
  claim result == original_of(plan, phrase) and result < plan.size and plan[result] is :grown(_)

  var original = phrase
  while plan[original] is :repeat(source) {
    if source < known.size { return known[source] }
    original = source
  }

  original
}

// Returns the original of every phrase, in one pass however long the chains of repeats are.
pub fn originals_of(plan: [Part]) -> List<Size> {
  proved require refers_backward(plan)
  claim result.size == plan.size and every i, each in result { each == original_of(plan, i) }

  var found = List<Size>()
  for phrase in 0..plan.size { found.push(find_original(plan, phrase, known: found)) }
  found
}

// Whether the brief really has this mistake. It takes a search to tell that nothing fits.
pub spec fn has_mistake(wanted: Brief, mistake: BriefError) -> Bool {
  match mistake {
    :empty_motif => wanted.motif.size == 0
    :motif_note_not_in_scale(note) =>
      wanted.motif.get(note) is some(tone) and not wanted.scale.has(tone.pitch)
    :empty_range => wanted.limits.low > wanted.limits.high
    :empty_curve => wanted.intensity.size == 0
    :ending_not_in_scale(phrase) =>
      wanted.plan.get(phrase) is some(:grown(outline)) and not wanted.scale.has(outline.ending)
    :ending_out_of_range(phrase) => wanted.plan.get(phrase) is some(:grown(outline))
      and not (wanted.limits.low <= outline.ending <= wanted.limits.high)
    :source_not_earlier(phrase) => match wanted.plan.get(phrase) {
      some(:repeat(source)) => source >= phrase
      some(:grown(outline)) => outline.quotes is some(source) and source >= phrase
      none => false
    }
    :nothing_fits(_) => false
    :chord_not_in_scale(number) => wanted.harmony is some(given)
      and given.chords.get(number) is some(chord)
      and not shares_note(chord, wanted.scale)
    :motif_leap_too_large(note) => is_leapt_to(wanted, note)
      and every earlier in 0..note { not is_leapt_to(wanted, earlier) }
  }
}

// Whether the motif reaches this note by a leap that's too large.
pub spec fn is_leapt_to(wanted: Brief, note: Int) -> Bool {
  1 <= note < wanted.motif.size
    and (wanted.motif[note].pitch - wanted.motif[note - 1].pitch).abs() > wanted.limits.max_leap
}

// Finds every mistake that can be seen without a search.
pub fn Brief.check(self) fails BriefError {
  claim if succeeds { refers_backward(@plan) }
  claim if succeeds {
    every mistake: BriefError { not has_mistake(self, mistake) }
  }

  // `has_mistake` counts only the first leap that's too large. This rules out every such leap
  // without going through that definition, so a slip there can't let one in.
  claim if succeeds {
    every note in 0..@motif.size { not is_leapt_to(self, note) }
  }

  claim if fails BriefError(mistake) { has_mistake(self, mistake) }

  if @motif.is_empty() { fail :empty_motif }
  if @motif.find_where(tone => not @scale.has(tone.pitch)) is some(note) {
    fail :motif_note_not_in_scale(note)
  }

  if @limits.low > @limits.high { fail :empty_range }
  if @intensity.is_empty() { fail :empty_curve }
  for phrase, part in @plan {
    if part.source() is some(source) and source >= phrase { fail :source_not_earlier(phrase) }
    :grown(outline) = part else continue
    if not @scale.has(outline.ending) { fail :ending_not_in_scale(phrase) }
    if not @limits.allows_pitch(outline.ending) { fail :ending_out_of_range(phrase) }
  }

  if @harmony is some(given)
      and given.chords.find_where(chord => not chord.has_note_in(@scale)) is some(number) {
    fail :chord_not_in_scale(number)
  }

  for note in 1..@motif.size {
    if not @limits.allows_leap(@motif[note - 1].pitch, @motif[note].pitch) {
      fail :motif_leap_too_large(note)
    }
  }
}
