// Locks, regrowths and new endings in any order, each judged against the model.

import motifs { Brief, Melody }
import ./model { due_phrases, has_alternative, sound_of }
import ./new_ending { expect_models_ending, pitches_near, with_ending }
import ./oracle { expect_lawful }
import ./samples { ChordedDraft, Draft, OddDraft }

// A step's first number picks one of the melody's phrases, and `end_on`'s second picks a pitch.
type Step = lock(u8) | unlock(u8) | regrow(u8, Int) | end_on(u8, u8, Int)
type Steps = List<Step> where it.size <= 13

test "locks, regrowths and new endings do what a plain model says" (draft: Draft, steps: Steps) {
  expect_models_steps(draft.brief(), steps)
}

test "locks, regrowths and new endings do what a plain model says in an odd brief" (
  draft: OddDraft,
  steps: Steps,
) {
  expect_models_steps(draft.brief(), steps)
}

test "locks, regrowths and new endings do what a plain model says over a harmony" (
  draft: ChordedDraft,
  steps: Steps,
) {
  expect_models_steps(draft.brief(), steps)
}

fn expect_models_steps(brief: Brief, steps: [Step]) {
  var melody = Melody.grow(brief, 1) catch :nothing_fits(_) { return }
  var locked = Set<Int>(), wanted = copy brief
  count = melody.phrases.size
  for step in steps {
    before = copy melody
    var expected = List<Int>()
    match step {
      :lock(pick) => {
        melody.lock(Int(pick) % count)
        locked.add(Int(pick) % count)
      }
      :unlock(pick) => {
        melody.unlock(Int(pick) % count)
        _ = locked.swap_remove(Int(pick) % count)
      }
      :regrow(pick, seed) => {
        phrase = Int(pick) % count
        expected = due_phrases(wanted, locked, phrase)
        regrown = melody.regrow(phrase, seed) catch problem {
          expect problem
            == if expected.is_empty() { :locked(phrase) } else { :no_alternative(phrase) }
          expect expected.is_empty() or not has_alternative(before, phrase)
          expect melody == before
          continue
        }

        expect regrown.map(i => Int(i)) == expected
        expect sound_of(melody.phrases[phrase]) != sound_of(before.phrases[phrase])
      }
      :end_on(pick, pitch_pick, seed) => {
        phrase = Int(pick) % count
        pitches = pitches_near(brief.limits)
        ending = pitches[Int(pitch_pick) % pitches.size]
        if expect_models_ending(edit melody, locked, phrase, ending, seed) is :changed {
          expected = due_phrases(wanted, locked, phrase)
          wanted = with_ending(wanted, phrase, ending)
        }
      }
    }

    expect melody.brief == wanted
    expect_lawful(melody)
    for i in 0..count {
      expect melody.is_locked[i] == locked.has(i)
      if not expected.has(i) { expect melody.phrases[i] == before.phrases[i] }
    }
  }
}
