// Grows the notes of one phrase at a time.

import ./beats { beat }
import ./brief { Brief, BriefError, Slot }
import ./note { Ancestry, Note }
import ./search { Figure, Goal }
import ./taste { Taste }
import ./variants { Material }

pub type Grower { material: Material, slots: List<Slot>, seed: Int }

// The brief has to have passed its check.
pub fn Grower.new(wanted: Brief, seed: Int) -> Grower {
  material = Material.new(wanted.motif, wanted.scale, wanted.limits)
  Grower { material, slots: brief.lay_out(wanted.plan), seed }
}

// Returns the notes of a phrase that isn't a repeat, timed from its own start.
pub fn Grower.grow(self, phrase: Size) -> List<Note> fails BriefError {
  slot = @slots[phrase]
  goal = Goal { beats: slot.beats, ending: slot.ending, follows: slot.follows }
  preferences = Taste.new(@material, phrase, slot.beats, @seed)
  figures = search.cheapest(@material, goal, preferences) else fail :nothing_fits(phrase)
  figures.flat_map(figure => notes_of(figure, phrase))
}

fn notes_of(figure: Figure, phrase: Size) -> List<Note> {
  var notes = figure.variant.notes.map(each => Note {
    start: figure.start * beat + each.start,
    ticks: each.ticks,
    pitch: each.pitch,
    ancestry: Ancestry {
      motif_note: each.motif_note,
      recipe: figure.variant.recipe,
      detour: each.detour,
      grown_in: phrase,
      figure_start: figure.start,
    },
  })

  notes[notes.size - 1].ticks = figure.last_note_ticks()
  notes
}
