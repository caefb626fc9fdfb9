// A quotation follows its source, and its notes say so just when they do.

import motifs { Brief, Melody, Note, Shape, fresh, quote, repeat }
import ./model
import ./oracle { expect_lawful }
import ./samples { ChordedDraft, Draft, another_ending, with_plan }

fn shapes_before(beat: Int, notes: [Note]) -> List<(Int, Shape)> {
  var shapes = notes.map(note => (note.ancestry.figure_start, note.ancestry.recipe.shape))
  shapes.dedup()
  shapes.filter(shape => shape.0 < beat)
}

test "a quotation follows its source for half of its length, and ends where it was asked to" {
  melody = Melody.grow(with_plan([fresh(8, 60), fresh(16, 67), quote(1, 16, 60)]), each(0..20))
  expect_lawful(melody)
  expect shapes_before(8, melody.phrases[2]) == shapes_before(8, melody.phrases[1])
  expect melody.phrases[2][0].ancestry.quoted_from == 1
}

test "a repeat can be quoted" {
  melody = Melody.grow(with_plan([fresh(8, 67), repeat(0), quote(1, 12, 60)]), each(0..5))
  expect melody.phrases[2][0].ancestry.quoted_from == 1
}

test "a phrase with no room for its source's opening is still grown, and claims no quotation" {
  melody = Melody.grow(with_plan([fresh(8, 67), quote(0, 1, 64)]), 1)
  expect_lawful(melody)
  expect melody.phrases[1].all(note => note.ancestry.quoted_from is none)
}

test "a phrase can't quote itself or a later one" {
  plan = [fresh(8, 67), quote(each(1, 2), 8, 60), fresh(8, 60)]
  expect Melody.grow(with_plan(plan), 1) fails :source_not_earlier(1)
}

test "a quoted note has a relative in its source" (draft: Draft, seed: Int) {
  melody = Melody.grow(draft.brief(), seed) catch :nothing_fits(_) { return }
  for note in melody.notes() {
    mine = note.ancestry
    source = mine.quoted_from else continue
    expect melody.brief.plan[mine.grown_in] is :grown(outline) and outline.quotes == source
    expect melody.phrases[source].map(each => each.ancestry).any(theirs => {
      theirs.figure_start == mine.figure_start
        and theirs.motif_note == mine.motif_note
        and theirs.recipe.shape == mine.recipe.shape
    })
  }
}

// Expects these phrases' notes to name a source just where they follow it, which is where a figure
// that starts in the first half has the shape of the source's on the same beat.
fn expect_true_quotations(melody: Melody, phrases: [Size]) {
  for phrase in phrases {
    outline = model.outline_of(melody.brief, phrase)
    for note in melody.phrases[phrase] {
      mine = note.ancestry
      follows = outline.quotes is some(source)
        and shapes_before((outline.beats + 1) / 2, melody.phrases[source])
          .has((mine.figure_start, mine.recipe.shape))
      expect mine.quoted_from == if follows { outline.quotes } else { none }
    }
  }
}

test "a note names a source just when it follows it, however it's grown" (
  draft: Draft,
  seed: Int,
  pick: u8,
) {
  expect_true_through_edits(draft.brief(), seed, pick)
}

test "a note names a source just when it follows it over a harmony" (
  draft: ChordedDraft,
  seed: Int,
  pick: u8,
) {
  expect_true_through_edits(draft.brief(), seed, pick)
}

fn expect_true_through_edits(brief: Brief, seed: Int, pick: u8) {
  // A drawn plan may have no quotation, so one is added.
  longer = Brief { ..brief, plan: brief.plan + [quote(0, 8, model.outline_of(brief, 0).ending)] }
  var melody = Melody.grow(longer, seed) catch :nothing_fits(_) { return }
  expect_true_quotations(melody, List.filled_by(longer.plan.size, phrase => phrase))

  asked = Int(pick) % longer.plan.size
  regrown = melody.regrow(asked, seed) catch :no_alternative(_) { [] }
  expect_true_quotations(melody, regrown)

  ending = another_ending(longer, asked)
  listed = melody.change_ending(asked, ending, seed) catch :nothing_fits(_) | :next_too_far(_, _) {
    return
  }

  expect_true_quotations(melody, listed)
}

// The source has no say in the second half, though a figure there may happen to have its shape.
test "a quotation's own way to its ending isn't put down to its source" {
  melody = Melody.grow(with_plan([fresh(16, 64), quote(0, 16, 60)]), each(0..10))
  expect melody.phrases[1].all(note => {
    note.ancestry.figure_start < 8 or note.ancestry.quoted_from is none
  })
}

test "a quotation that's regrown by itself still follows its source for half of its length" {
  var melody = Melody.grow(with_plan([fresh(8, 60), fresh(16, 67), quote(1, 16, 60)]), each(0..10))
  expect melody.regrow(2, 7) == [2]
  expect melody.phrases[2].all(note => {
    note.ancestry.figure_start >= 8 or note.ancestry.quoted_from == 1
  })
}
