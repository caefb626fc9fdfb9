// Grows the notes of a plan's phrases, for a new melody or for an edit.

import ./backing { Backing }
import ./beats { beat }
import ./brief { Brief, Outline, refers_backward }
import ./chart { Chart }
import ./curve { Level }
import ./layout { Slot, lay_out }
import ./note { Ancestry, Note }
import ./promises
import ./scale { Scale }
import ./search { Figure, Goal }
import ./taste { Quoted, Setting, Taste }
import ./variants { Material, Variant }

// The search found no way to fill this phrase.
pub data Unfilled { phrase: Size }

// Grows each phrase that's reached, and keeps the rest as they were `before`. The phrase
// `must_differ` never sounds as it did. The brief has to have passed its check.
pub fn grow_phrases(
  wanted: Brief,
  before: [List<Note>],
  is_reached: [Bool],
  seed: Int,
  must_differ: Size? = none,
) -> List<List<Note>> fails Unfilled {
  proved require before.size == wanted.plan.size and is_reached.size == wanted.plan.size
  proved require refers_backward(wanted.plan)
  proved require every notes in before { promises.come_from_motif(wanted, notes) }
  claim if succeeds {
    result.size == before.size and every i, notes in result { is_reached[i] or notes == before[i] }
  }

  claim if succeeds {
    every notes in result { promises.come_from_motif(wanted, notes) }
  }

  claim if succeeds {
    every i, part in wanted.plan {
      if is_reached[i] and part is :repeat(source) { result[i] == result[source] }
    }
  }

  growing = Grower.new(wanted, seed)
  var phrases = copy before
  for phrase, part in wanted.plan {
    if not is_reached[phrase] { continue }
    unlike: [Note] = if phrase == must_differ { before[phrase] } else { [] }
    phrases[phrase] = match part {
      :grown(outline) => growing.grow(phrase, quoted_by(outline, phrases), unlike)
        else fail Unfilled { phrase }
      :repeat(source) => copy phrases[source]
    }
  }

  phrases
}

fn quoted_by(outline: Outline, phrases: [List<Note>]) -> Quoted? {
  source = try outline.quotes
  Quoted { phrase: source, recipes: note.recipes_by_beat(phrases[source]) }
}

// What all of a melody's phrases are grown from.
type Grower {
  material: Material,
  scale: Scale,
  slots: List<Slot>,
  intensity: List<Level>,
  chart: Chart?,
  home: Int,
  seed: Int,
}

fn Grower.new(wanted: Brief, seed: Int) -> Grower {
  proved require refers_backward(wanted.plan)
  claim every variant in result.material.variants {
    variants.is_derived(variant, wanted.motif, wanted.scale)
  }

  material = Material.new(wanted.motif, wanted.scale, wanted.limits)
  slots = lay_out(wanted.plan)
  Grower {
    material,
    scale: wanted.scale,
    slots,
    intensity: wanted.intensity,
    chart: wanted.harmony.map(given => Chart.new(given)),
    home: home_pitch(slots),
    seed,
  }
}

// The melody keeps coming back to its endings, so their mean says where in the range it lives.
fn home_pitch(slots: [Slot]) -> Int {
  if slots.is_empty() { 0 } else { slots.sum(slot => Int(slot.ending)) / slots.size }
}

// Returns the notes of a phrase that isn't a repeat, timed from its own start, or none if nothing
// fits. They never sound the same as `unlike`.
fn Grower.grow(self, phrase: Size, quoted: Quoted?, unlike: [Note]) -> List<Note>? {
  claim if result is some(notes) {
    every each in notes {
      each.ancestry.grown_in == phrase
        and @material.variants.any(variant => is_note_of(each, variant))
    }
  }

  slot = @slots[phrase]
  backing = @chart.map(each => Backing.new(each, @scale, slot.heard_at, slot.beats))
  goal = Goal { beats: slot.beats, ending: slot.ending, follows: slot.follows, unlike, backing }
  levels = @levels_in(slot)
  setting = Setting { phrase, levels, home: @home, quoted, unlike, backing }
  figures = try search.cheapest(@material, goal, Taste.new(@material, setting, @seed))
  figures.flat_map(figure => notes_of(figure, setting))
}

// Returns the intensity on each of a phrase's beats.
fn Grower.levels_in(self, slot: Slot) -> List<Level> {
  last = @slots[@slots.size - 1]
  List.filled_by(
    slot.beats,
    i => curve.level_at(@intensity, slot.start + i, last.start + last.beats),
  )
}

fn notes_of(figure: Figure, setting: Setting) -> List<Note> {
  claim every each in result {
    each.ancestry.grown_in == setting.phrase and is_note_of(each, figure.variant)
  }

  var notes = figure.variant.notes.map(each => Note {
    start: figure.start * beat + each.start,
    ticks: each.ticks,
    pitch: each.pitch,
    velocity: curve.velocity(
      setting.levels[figure.start + each.start / beat],
      is_accented: is_accented(figure, each.start, setting),
    ),
    ancestry: Ancestry {
      motif_note: each.motif_note,
      recipe: figure.variant.recipe,
      detour: each.detour,
      grown_in: setting.phrase,
      figure_start: figure.start,
      quoted_from: setting.source_of(figure),
    },
  })

  notes[notes.size - 1].ticks = figure.last_note_ticks()
  notes
}

// A harmony's bars give the accents, or else each figure's first note has one. `tick` is counted
// from the figure's start.
fn is_accented(figure: Figure, tick: Int, setting: Setting) -> Bool {
  backing = setting.backing else return tick == 0
  backing.begins_bar(figure.start * beat + tick)
}

// Whether a note has the pitch and the ancestry of one of the variant's.
spec fn is_note_of(each: Note, variant: Variant) -> Bool {
  each.ancestry.recipe == variant.recipe and any mine in variant.notes {
    each.pitch == mine.pitch
      and each.ancestry.motif_note == mine.motif_note
      and each.ancestry.detour == mine.detour
  }
}
