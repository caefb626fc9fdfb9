// The preferences rule nothing out, so each is judged by how often it's met over many seeds.

import motifs { Brief, Harmony, Level, Limits, Melody, Note, Pitch, fresh, quote }
import ./samples { with_plan }

const seeds = 40

// Returns the last phrase that each seed grows.
fn last_phrases(brief: Brief) -> List<List<Note>> {
  List.filled_by(seeds, seed => Melody.grow(brief, seed).phrases[brief.plan.size - 1])
}

fn figures_of(notes: [Note]) -> List<List<Note>> {
  notes.chunks_by(note => note.ancestry.figure_start).map(figure => figure.list())
}

fn is_whole(note: Note) -> Bool {
  note.ancestry.recipe.shape.first == 0 and note.ancestry.recipe.shape.last == 4
}

test "a later phrase states the whole motif first, often upside down" {
  phrases = last_phrases(with_plan([fresh(4, 64), fresh(16, 60)]))
  expect phrases.count(notes => is_whole(notes[0])) >= seeds * 9 / 10
  expect seeds / 3 <= phrases.count(notes => notes[0].ancestry.recipe.shape.is_flipped) < seeds
}

fn fragments_at(level: Level) -> Int {
  phrases = last_phrases(Brief { ..with_plan([fresh(32, 64)]), intensity: [level] })
  phrases.sum(notes => figures_of(notes).count(figure => not is_whole(figure[0])))
}

test "the motif is broken up far more at the climax than in the calm" {
  expect fragments_at(100) >= 3 * fragments_at(0)
}

test "a figure seldom straddles a bar line" {
  bar = 4 * 480
  figures = last_phrases(with_plan([fresh(32, 64)])).flat_map(notes => figures_of(notes))
  straddling =
    figures.count(figure => figure[0].start / bar != (figure[figure.size - 1].end() - 1) / bar)
  expect 10 * straddling <= figures.size
}

// Returns the beats of the melody on which each figure of its second phrase starts and ends.
fn spans_over(harmony: Harmony?) -> List<(Int, Int)> {
  brief = Brief { ..with_plan([fresh(7, 60), fresh(32, 64)]), harmony }
  last_phrases(brief).flat_map(notes => figures_of(notes)).map(figure => {
    (7 + figure[0].start / 480, 7 + figure[figure.size - 1].end() / 480)
  })
}

fn percent_straddling(spans: [(Int, Int)], bar: Int) -> Int {
  100 * spans.count(((start, end)) => start / bar != (end - 1) / bar) / spans.size
}

test "figures keep within a harmony's bars, though their phrase starts inside one" {
  set_time_limit(120s)
  bar = each(3, 4, 5)
  spans = spans_over(Harmony { beats_per_bar: bar })
  expect 2 * percent_straddling(spans, bar) <= percent_straddling(spans_over(none), bar)

  // The whole motif is longer than a bar of three, so that can't help it.
  expect percent_straddling(spans.filter(((start, end)) => end - start <= bar), bar) <= 20
}

test "a long phrase usually ends on a half note" {
  phrases = last_phrases(with_plan([fresh(16, 60)]))
  expect phrases.count(notes => notes[notes.size - 1].ticks == 960) >= seeds * 3 / 4
}

test "a quotation usually starts on the same pitch as its source" {
  brief = with_plan([fresh(16, 64), quote(0, 16, 60)])
  melodies = List.filled_by(seeds, seed => Melody.grow(brief, seed).phrases)
  expect melodies.count(phrases => phrases[1][0].pitch == phrases[0][0].pitch) >= seeds * 3 / 4
}

test "in a generous range, a phrase stays near the melody's endings" {
  set_time_limit(120s)
  ending: Pitch = each(36, 96)
  limits = Limits { low: 24, high: 108, max_leap: 127 }
  phrases = last_phrases(Brief { ..with_plan([fresh(4, ending), fresh(16, ending)]), limits })
  expect phrases.all(notes => notes.all(note => (note.pitch - ending).abs() <= 18))
}
