import motifs { Brief, EditError, Limits, Melody, Outline, Pitch, Tone, fresh, quote, repeat }
import ./model { Sound, first_hearing, outline_of, sound_of, ways_to_fill }
import ./oracle { expect_lawful }
import ./samples {
  ChordedDraft, Draft, OddDraft, cramped_briefs, cramped_briefs_over_chords, with_plan,
}

// Phrases 2 and 3 come from phrase 1, phrases 5 and 6 from 3, and phrase 4 from 0.
fn family() -> Melody {
  plan = [
    fresh(8, 62),
    fresh(8, 67),
    repeat(1),
    quote(1, 8, 64),
    quote(0, 8, 60),
    repeat(3),
    quote(5, 8, 60),
  ]
  Melody.grow(with_plan(plan), 1)
}

test "regrowing reaches repeats and quotations, and theirs, and nothing else" {
  before = family()
  var melody = copy before
  expect melody.regrow(1, each(0..10)) == [1, 2, 3, 5, 6]
  expect_lawful(melody)
  expect melody.phrases[0] == before.phrases[0] and melody.phrases[4] == before.phrases[4]
}

test "a quotation follows the new version of its source" {
  var melody = family()
  _ = melody.regrow(1, each(0..20))
  opening = melody.phrases[1][0].ancestry.recipe.shape
  expect melody.phrases[each(3, 6)][0].ancestry.recipe.shape == opening
}

test "regrowing a quotation leaves its source alone" {
  var melody = family()
  expect melody.regrow(3, 2) == [3, 5, 6]
}

test "regrowing a repeat regrows its original" {
  var by_repeat = family(), by_original = family()
  expect by_repeat.regrow(2, 7) == by_original.regrow(1, 7) and by_repeat == by_original
}

test "a regrown phrase sounds different, even with the same seed again and again" {
  var melody = family()
  phrase = each(0..7)
  for _ in 0..5 {
    before = sound_of(melody.phrases[phrase])
    _ = melody.regrow(phrase, 1)
    expect sound_of(melody.phrases[phrase]) != before
  }
}

test "the seed decides a regrowth, and different seeds give different phrases and quotations" {
  before = Melody.grow(with_plan([fresh(16, 62), quote(0, 16, 60)]), 1)
  var phrases = Set<Sound>(), quotations = Set<Sound>()
  for seed in 0..40 {
    var melody = copy before, again = copy before
    expect melody.regrow(0, seed) == again.regrow(0, seed) and melody == again
    phrases.add(sound_of(melody.phrases[0]))
    quotations.add(sound_of(melody.phrases[1]))
  }

  expect phrases.size >= 30 and quotations.size >= 30
}

test "a regrowth changes more than a note or two, even with the seed that grew the phrase" {
  var kept = 0, total = 0
  for seed in 0..20 {
    before = Melody.grow(with_plan([fresh(4, 64), fresh(32, 60)]), seed)
    var melody = copy before
    _ = melody.regrow(1, seed)
    heard = before.phrases[1].map(note => (note.start, note.ticks, note.pitch))
    kept += melody.phrases[1].count(note => heard.has((note.start, note.ticks, note.pitch)))
    total += melody.phrases[1].size
  }

  expect 4 * kept < total
}

// A motif of one pitch sounds the same flipped, so there are other recipes, but no other phrase.
test "a phrase with no alternative is refused, and nothing changes" {
  brief = Brief {
    ..with_plan([fresh(1, 60), repeat(0)]),
    motif: [Tone { pitch: 60, ticks: 480 }],
    limits: Limits { low: 60, high: 60, max_leap: 0 },
  }

  var melody = Melody.grow(brief, 1)
  expect melody.regrow(1, 2) fails :no_alternative(1)
  expect melody == Melody.grow(brief, 1)
}

test "in a cramped brief, a regrowth is refused just when nothing else fits" {
  set_time_limit(120s)
  expect_true_refusals(cramped_briefs())
}

test "in a cramped brief over a harmony, a regrowth is refused just when nothing else fits" {
  set_time_limit(120s)
  expect_true_refusals(cramped_briefs_over_chords())
}

fn expect_true_refusals(briefs: [Brief]) {
  var refusals = 0, successes = 0
  for seed, brief in briefs {
    var melody = Melody.grow(brief, seed) catch :nothing_fits(_) { continue }
    for phrase in [0, 0, 1, 1] {
      before = copy melody
      if has_alternative(before, phrase) {
        _ = melody.regrow(phrase, seed)
        expect sound_of(melody.phrases[phrase]) != sound_of(before.phrases[phrase])
        successes += 1
      } else {
        expect melody.regrow(phrase, seed) fails :no_alternative(_)
        refusals += 1
      }
    }
  }

  expect refusals >= 100 and successes >= 100
}

test "a phrase that isn't there is refused" {
  var melody = family()
  phrase = each(-1, 7)
  expect melody.regrow(phrase, 1) fails :no_such_phrase(_)
  expect melody.lock(phrase) fails :no_such_phrase(_)
  expect melody.unlock(phrase) fails :no_such_phrase(_)
}

test "a locked quotation stays, and shelters what's made from it" {
  var melody = family()
  melody.lock(3)
  expect melody.regrow(1, 2) == [1, 2]
  expect melody.phrases[3..] == family().phrases[3..]
  expect_lawful(melody)
}

test "a locked repeat holds its original" {
  var melody = family()
  melody.lock(5)
  expect melody.regrow(3, 2) fails :locked(3)
  expect melody.regrow(1, 2) == [1, 2]
}

test "a locked phrase can't be regrown, even through its repeat, until it's unlocked" {
  var melody = family()
  melody.lock(1)
  expect melody.regrow(each(1, 2), 2) fails :locked(_)
  melody.unlock(1)
  expect melody == family() and melody.regrow(1, 2) == [1, 2, 3, 5, 6]
}

test "a refusal says what's wrong" {
  expect "{EditError.no_such_phrase(9)}" == "there's no phrase 9"
  expect "{EditError.locked(1)}" == "phrase 1 is locked, or is identical to one that is"
  expect "{EditError.no_alternative(2)}" == "nothing else fits in place of phrase 2"
}

// A step's first number picks one of the melody's phrases, and `end_on`'s second picks a pitch.
type Step = lock(u8) | unlock(u8) | regrow(u8, Int) | end_on(u8, u8, Int)
type Steps = List<Step> where it.size <= 13

test "locks, regrowths and new endings do what a plain model says" (draft: Draft, steps: Steps) {
  expect_models_steps(draft.brief(), steps)
}

test "locks, regrowths and new endings do what a plain model says in an odd brief" (
  draft: OddDraft,
  steps: Steps,
) {
  expect_models_steps(draft.brief(), steps)
}

test "locks, regrowths and new endings do what a plain model says over a harmony" (
  draft: ChordedDraft,
  steps: Steps,
) {
  expect_models_steps(draft.brief(), steps)
}

fn expect_models_steps(brief: Brief, steps: [Step]) {
  var melody = Melody.grow(brief, 1) catch :nothing_fits(_) { return }
  var locked = Set<Int>(), wanted = copy brief
  count = melody.phrases.size
  for step in steps {
    before = copy melody
    var expected = List<Int>()
    match step {
      :lock(pick) => {
        melody.lock(Int(pick) % count)
        locked.add(Int(pick) % count)
      }
      :unlock(pick) => {
        melody.unlock(Int(pick) % count)
        _ = locked.swap_remove(Int(pick) % count)
      }
      :regrow(pick, seed) => {
        phrase = Int(pick) % count
        expected = due_phrases(wanted, locked, phrase)
        regrown = melody.regrow(phrase, seed) catch problem {
          expect problem
            == if expected.is_empty() { :locked(phrase) } else { :no_alternative(phrase) }
          expect expected.is_empty() or not has_alternative(before, phrase)
          expect melody == before
          continue
        }

        expect regrown.map(i => Int(i)) == expected
        expect sound_of(melody.phrases[phrase]) != sound_of(before.phrases[phrase])
      }
      :end_on(pick, pitch_pick, seed) => {
        phrase = Int(pick) % count
        pitches = pitches_near(brief.limits)
        ending = pitches[Int(pitch_pick) % pitches.size]
        if expect_models_ending(edit melody, locked, phrase, ending, seed) is :changed {
          expected = due_phrases(wanted, locked, phrase)
          wanted = with_ending(wanted, phrase, ending)
        }
      }
    }

    expect melody.brief == wanted
    expect_lawful(melody)
    for i in 0..count {
      expect melody.is_locked[i] == locked.has(i)
      if not expected.has(i) { expect melody.phrases[i] == before.phrases[i] }
    }
  }
}

test "in a cramped brief, a new ending is refused just when the model says" {
  set_time_limit(120s)
  expect_true_endings(cramped_briefs())
}

test "in a cramped brief over a harmony, a new ending is refused just when the model says" {
  set_time_limit(120s)
  expect_true_endings(cramped_briefs_over_chords())
}

// Tries each pitch on each phrase, and on the first again once its quotation is locked.
fn expect_true_endings(briefs: [Brief]) {
  var outcomes = List<Outcome>()
  for seed, brief in briefs {
    grown = Melody.grow(brief, seed) catch :nothing_fits(_) { continue }
    for ending in pitches_near(brief.limits) {
      for phrase in 0..brief.plan.size {
        var melody = copy grown
        outcomes.push(expect_models_ending(edit melody, Set(), phrase, ending, seed))
      }

      var melody = copy grown
      melody.lock(1)
      outcomes.push(expect_models_ending(edit melody, Set.of([1]), 0, ending, seed))
    }
  }

  for outcome in [Outcome.changed, :same, :no_way] {
    expect outcomes.count(each => each == outcome) >= 10
  }

  expect outcomes.count(each => each is :no_join(_)) >= 10
}

// Every pitch in the range, and two on either side of it.
fn pitches_near(limits: Limits) -> List<Pitch> {
  List
    .filled_by(128, pitch => Pitch(pitch))
    .filter(pitch => limits.low - 2 <= pitch <= limits.high + 2)
}

// What comes of asking for an ending. There may be `no_join` into a phrase that stays, or else
// `no_way` to fill one that's due.
type Outcome = locked | not_in_scale | out_of_range | same | no_join(Size) | no_way | changed

fn outcome_of(melody: Melody, locked: Set<Int>, phrase: Int, ending: Pitch) -> Outcome {
  brief = melody.brief
  due = due_phrases(brief, locked, phrase)
  if due.is_empty() { return :locked }
  if not brief.scale.has(ending) { return :not_in_scale }
  if ending < brief.limits.low or ending > brief.limits.high { return :out_of_range }
  if outline_of(brief, phrase).ending == ending { return :same }

  wanted = with_ending(brief, phrase, ending)
  for i in 1..brief.plan.size {
    leap = melody.phrases[i][0].pitch - outline_of(wanted, i - 1).ending
    if not due.has(i) and leap.abs() > brief.limits.max_leap { return :no_join(i) }
  }

  if due.any(i => ways_to_fill(wanted, first_hearing(wanted, i)).is_empty()) { return :no_way }
  :changed
}

// Asks for an ending, and expects just what the model says.
fn expect_models_ending(
  edit melody: Melody,
  locked: Set<Int>,
  phrase: Int,
  ending: Pitch,
  seed: Int,
) -> Outcome {
  before = copy melody
  outcome = outcome_of(before, locked, phrase, ending)
  refusal: EditError? = match outcome {
    :locked => EditError.locked(phrase)
    :not_in_scale => EditError.ending_not_in_scale(phrase)
    :out_of_range => EditError.ending_out_of_range(phrase)
    :no_join(next) => EditError.next_too_far(phrase, next)
    :no_way => EditError.nothing_fits(phrase)
    :same | :changed => none
  }

  listed = melody.change_ending(phrase, ending, seed) catch problem {
    expect refusal == problem and melody == before
    return outcome
  }

  expect refusal is none
  if outcome is :same {
    expect listed.is_empty() and melody == before
    return outcome
  }

  expect listed.map(i => Int(i)) == due_phrases(before.brief, locked, phrase)
  expect melody.brief == with_ending(before.brief, phrase, ending)
  expect melody.is_locked == before.is_locked
  expect every i, notes in melody.phrases { listed.has(i) or notes == before.phrases[i] }
  expect_lawful(melody)
  outcome
}

fn with_ending(brief: Brief, phrase: Int, ending: Pitch) -> Brief {
  var changed = copy brief
  changed.plan[first_hearing(brief, phrase)] =
    :grown(Outline { ..outline_of(brief, phrase), ending })
  changed
}

fn due_phrases(brief: Brief, locked: Set<Int>, asked: Int) -> List<Int> {
  List.filled_by(brief.plan.size, i => i).filter(i => should_regrow(brief, locked, asked, i))
}

fn has_alternative(melody: Melody, phrase: Int) -> Bool {
  ways = ways_to_fill(melody.brief, first_hearing(melody.brief, phrase))
  ways.any(way => way.sound != sound_of(melody.phrases[phrase]))
}

// Identical phrases change together or not at all. They change if none of them is locked, and one
// was asked for or they quote a phrase that changes.
fn should_regrow(brief: Brief, locked: Set<Int>, asked: Int, phrase: Int) -> Bool {
  original = first_hearing(brief, phrase)
  if locked.any(other => first_hearing(brief, other) == original) { return false }
  original == first_hearing(brief, asked)
    or (brief.plan[original] is :grown(outline)
      and outline.quotes is some(source)
      and should_regrow(brief, locked, asked, source))
}
