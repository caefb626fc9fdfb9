// Changing a phrase's ending: examples first, and then a model of each outcome.

import motifs {
  Brief, EditError, Harmony, Limits, Melody, Outline, Part, Pitch, Scale, fresh, quote, repeat,
}
import ./model { Sound, due_phrases, original_of, outline_of, sound_of, ways_to_fill }
import ./oracle { expect_lawful }
import ./samples {
  c, cramped_briefs, cramped_briefs_over_chords, f, over, rising_motif, tones, with_motif,
}

fn in_one_octave(motif: Sound, plan: [Part], max_leap: Size = 12) -> Brief {
  Brief {
    motif: tones(motif),
    scale: Scale.major(60),
    limits: Limits { low: 60, high: 72, max_leap },
    plan,
  }
}

pub fn four_phrases(first: Pitch = 62, second: Pitch = 60) -> Brief {
  in_one_octave(rising_motif, [fresh(16, first), quote(0, 16, second), fresh(16, 67), repeat(1)])
}

fn endings_of(melody: Melody) -> List<Pitch> {
  melody.phrases.map(notes => notes[notes.size - 1].pitch)
}

test "a phrase takes its new ending for good, and its quotation keeps its own" (
  seeds: (Int, Int, Int),
) {
  before = Melody.grow(four_phrases(), seeds.0)
  var melody = copy before
  expect melody.change_ending(0, 67, seeds.1) == [0, 1, 3]
  expect endings_of(melody) == [67, 60, 67, 60] and melody.brief == four_phrases(first: 67)
  expect sound_of(melody.phrases[0][..4]) == rising_motif
  expect melody.phrases[2] == before.phrases[2]
  expect_lawful(melody)

  expect melody.regrow(0, seeds.2) == [0, 1, 3]
  expect endings_of(melody) == [67, 60, 67, 60] and melody.brief == four_phrases(first: 67)
}

test "changing a repeat's ending changes its original's" (seeds: (Int, Int)) {
  before = Melody.grow(four_phrases(), seeds.0)
  var melody = copy before
  expect melody.change_ending(3, 72, seeds.1) == [1, 3]
  expect endings_of(melody) == [62, 72, 67, 72] and melody.brief == four_phrases(second: 72)
  expect melody.phrases[3] == melody.phrases[1]
  expect melody.phrases[0] == before.phrases[0] and melody.phrases[2] == before.phrases[2]
  expect_lawful(melody)
}

test "a locked repeat holds its original, whatever the ending" (seeds: (Int, Int)) {
  var melody = Melody.grow(four_phrases(), seeds.0)
  melody.lock(3)
  before = copy melody
  for ending in [64, 60, 66] {
    expect melody.change_ending(1, ending, seeds.1) fails :locked(1)
    expect melody == before
  }

  expect melody.change_ending(0, 64, seeds.1) == [0]
  expect melody.phrases[1..] == before.phrases[1..]
  expect melody.is_locked == [false, false, false, true]
  expect_lawful(melody)
}

test "the same ending changes nothing, and nor does a refusal" (seeds: (Int, Int)) {
  before = Melody.grow(four_phrases(), seeds.0)
  var melody = copy before
  expect melody.change_ending(2, 67, seeds.1).is_empty()
  expect melody.change_ending(2, 66, seeds.1) fails :ending_not_in_scale(2)
  expect melody.change_ending(2, 73, seeds.1) fails :ending_not_in_scale(2)
  expect melody.change_ending(2, 74, seeds.1) fails :ending_out_of_range(2)
  expect melody.change_ending(3, 74, seeds.1) fails :ending_out_of_range(3)
  expect melody.change_ending(4, 60, seeds.1) fails :no_such_phrase(4)
  expect melody.change_ending(-1, 60, seeds.1) fails :no_such_phrase(-1)
  expect melody == before and melody.brief == four_phrases()
}

test "a new ending has to fit the chords that it's held over" (seeds: (Int, Int, Int)) {
  brief = Brief {
    ..in_one_octave([(60, 3840)], [fresh(8, 60)]),
    harmony: Harmony { beats_per_bar: 4, chords: [c, f] },
  }

  before = Melody.grow(brief, seeds.0)
  var melody = copy before
  expect melody.change_ending(0, 64, seeds.1) fails :nothing_fits(0)
  expect melody == before and outline_of(melody.brief, 0).ending == 60

  expect melody.change_ending(0, 72, seeds.2) == [0]
  expect sound_of(melody.notes()) == [(72, 3840)] and melody.chords() == before.chords()
}

// A sixteenth can't be decorated, so each phrase of one beat is just its ending.
fn single_notes(plan: [Part]) -> Melody {
  Melody.grow(in_one_octave([(60, 120)], plan, max_leap: 4), 1)
}

test "a new ending has to lead into a phrase that stays as it was" {
  (next, is_locked) = each((fresh(1, 60), false), (quote(0, 1, 60), true))
  var melody = single_notes([fresh(1, 60), next])
  if is_locked { melody.lock(1) }

  before = copy melody
  expect melody.change_ending(0, 65, 1) fails :next_too_far(0, 1)
  expect melody == before
  expect melody.change_ending(0, 64, 1) == [0]
}

test "a new ending has to lead on from its repeat too" {
  var melody = single_notes([fresh(1, 64), repeat(0), fresh(1, 60)])
  expect melody.change_ending(0, 65, 1) fails :next_too_far(0, 2)
  expect melody.change_ending(1, 65, 1) fails :next_too_far(1, 2)
}

test "a quotation that can't join onto the new ending has it refused, naming the phrase given" {
  var melody = single_notes([fresh(1, 60), quote(0, 1, 60)])
  before = copy melody
  expect melody.change_ending(0, 65, 1) fails :nothing_fits(0)
  expect melody == before
}

test "a quotation moves to meet the new ending, once it's unlocked" (seed: Int) {
  var melody = single_notes([fresh(8, 60), quote(0, 8, 60)])
  expect melody.phrases[1][0].pitch <= 64
  melody.lock(1)
  expect melody.change_ending(0, 72, seed) fails :next_too_far(0, 1)
  melody.unlock(1)
  expect melody.change_ending(0, 72, seed) == [0, 1]
  expect_lawful(melody)
}

test "a refused ending says what's wrong" {
  expect "{EditError.ending_not_in_scale(1)}" == "the new ending of phrase 1 isn't in the scale"
  expect "{EditError.ending_out_of_range(2)}"
    == "the new ending of phrase 2 is outside the allowed range"
  expect "{EditError.nothing_fits(3)}" == "nothing fits if phrase 3 ends on that note"
  expect "{EditError.next_too_far(2, 3)}"
    == "phrase 3 starts too large a leap from the new ending of phrase 2"
}

test "the first phrase that starts too far from a new ending is named" (seeds: (Int, Int)) {
  plan = [fresh(1, 60), fresh(1, 62), repeat(0), fresh(1, 55)]
  before = Melody.grow(with_motif([(60, 1920)], plan), seeds.0)
  var melody = copy before
  expect melody.change_ending(0, 64, seeds.1) fails :next_too_far(0, 3)
  expect melody.change_ending(2, 71, seeds.1) fails :next_too_far(2, 1)
  expect melody.change_ending(0, 81, seeds.1) fails :ending_out_of_range(0)
  expect melody == before
  expect melody.change_ending(0, 62, seeds.1) == [0, 2]
}

fn with_third_ending(ending: Pitch) -> Brief {
  with_motif(rising_motif, [fresh(16, 62), quote(0, 16, 60), fresh(16, ending), repeat(1)])
}

test "a repeat that's in the way is named, whether or not it's locked" (seeds: (Int, Int)) {
  var melody = Melody.grow(with_third_ending(67), seeds.0)
  if each(false, true) { melody.lock(3) }

  if melody.phrases[3][0].pitch < 67 {
    expect melody.change_ending(2, 74, seeds.1) fails :next_too_far(2, 3)
  } else {
    expect melody.change_ending(2, 74, seeds.1) == [2]
  }

  expect_lawful(Melody.grow(with_third_ending(74), seeds.0))
}

test "a phrase in the way is named even where nothing would fit" (seeds: (Int, Int)) {
  brief = Brief { ..over([c, f], [fresh(8, 60), fresh(8, 60)]), motif: tones([(60, 3840)]) }
  var melody = Melody.grow(brief, seeds.0)
  expect melody.change_ending(0, 71, seeds.1) fails :next_too_far(0, 1)
  expect melody.change_ending(0, 64, seeds.1) fails :nothing_fits(0)
  expect melody.change_ending(1, 71, seeds.1) fails :nothing_fits(1)
}

test "in a cramped brief, a new ending is refused just when the model says" {
  set_time_limit(120s)
  expect_true_endings(cramped_briefs())
}

test "in a cramped brief over a harmony, a new ending is refused just when the model says" {
  set_time_limit(120s)
  expect_true_endings(cramped_briefs_over_chords())
}

// Tries each pitch on each phrase, and on the first again once its quotation is locked.
fn expect_true_endings(briefs: [Brief]) {
  var outcomes = List<Outcome>()
  for seed, brief in briefs {
    grown = Melody.grow(brief, seed) catch :nothing_fits(_) { continue }
    for ending in pitches_near(brief.limits) {
      for phrase in 0..brief.plan.size {
        var melody = copy grown
        outcomes.push(expect_models_ending(edit melody, Set(), phrase, ending, seed))
      }

      var melody = copy grown
      melody.lock(1)
      outcomes.push(expect_models_ending(edit melody, Set.of([1]), 0, ending, seed))
    }
  }

  for outcome in [Outcome.changed, :same, :no_way] {
    expect outcomes.count(each => each == outcome) >= 10
  }

  expect outcomes.count(each => each is :no_join(_)) >= 10
}

// Every pitch in the range, and two on either side of it.
pub fn pitches_near(limits: Limits) -> List<Pitch> {
  List
    .filled_by(128, pitch => Pitch(pitch))
    .filter(pitch => limits.low - 2 <= pitch <= limits.high + 2)
}

// What comes of asking for an ending. There may be `no_join` into a phrase that stays, or else
// `no_way` to fill one that's due.
pub type Outcome = locked | not_in_scale | out_of_range | same | no_join(Size) | no_way | changed

fn outcome_of(melody: Melody, locked: Set<Int>, phrase: Int, ending: Pitch) -> Outcome {
  brief = melody.brief
  due = due_phrases(brief, locked, phrase)
  if due.is_empty() { return :locked }
  if not brief.scale.has(ending) { return :not_in_scale }
  if ending < brief.limits.low or ending > brief.limits.high { return :out_of_range }
  if outline_of(brief, phrase).ending == ending { return :same }

  wanted = with_ending(brief, phrase, ending)
  for i in 1..brief.plan.size {
    leap = melody.phrases[i][0].pitch - outline_of(wanted, i - 1).ending
    if not due.has(i) and leap.abs() > brief.limits.max_leap { return :no_join(i) }
  }

  if due.any(i => ways_to_fill(wanted, original_of(wanted, i)).is_empty()) { return :no_way }
  :changed
}

// Asks for an ending, and expects just what the model says.
pub fn expect_models_ending(
  edit melody: Melody,
  locked: Set<Int>,
  phrase: Int,
  ending: Pitch,
  seed: Int,
) -> Outcome {
  before = copy melody
  outcome = outcome_of(before, locked, phrase, ending)
  refusal: EditError? = match outcome {
    :locked => EditError.locked(phrase)
    :not_in_scale => EditError.ending_not_in_scale(phrase)
    :out_of_range => EditError.ending_out_of_range(phrase)
    :no_join(next) => EditError.next_too_far(phrase, next)
    :no_way => EditError.nothing_fits(phrase)
    :same | :changed => none
  }

  listed = melody.change_ending(phrase, ending, seed) catch problem {
    expect refusal == problem and melody == before
    return outcome
  }

  expect refusal is none
  if outcome is :same {
    expect listed.is_empty() and melody == before
    return outcome
  }

  expect listed.map(i => Int(i)) == due_phrases(before.brief, locked, phrase)
  expect melody.brief == with_ending(before.brief, phrase, ending)
  expect melody.is_locked == before.is_locked
  expect every i, notes in melody.phrases { listed.has(i) or notes == before.phrases[i] }
  expect_lawful(melody)
  outcome
}

pub fn with_ending(brief: Brief, phrase: Int, ending: Pitch) -> Brief {
  var changed = copy brief
  changed.plan[original_of(brief, phrase)] = :grown(Outline { ..outline_of(brief, phrase), ending })
  changed
}
