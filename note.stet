// The notes of a finished melody.

import ./scale { Pitch }
import ./variants { Recipe }

// Where a note came from. Following the recipe from the motif's note, and then moving by the
// detour, gives its pitch. That refers only to the motif, so it stays true whatever is regrown.
pub data Ancestry {
  motif_note: Size,
  recipe: Recipe,
  detour: Int,  // Steps of the scale from the note that it decorates, or 0 if it's that note.
  grown_in: Size,  // The phrase that it was grown for. A repeat's notes name the original.
  figure_start: Int,  // The beat of that phrase on which its variant starts.
  quoted_from: Size?,  // The phrase whose figure on the same beat gave this one its shape.
}

// `start` and `ticks` are both in ticks, and `velocity` is MIDI's measure of loudness.
pub data Note { start: Int, ticks: Int, pitch: Pitch, velocity: Int, ancestry: Ancestry }

pub fn Note.end(self) -> Int { @start + @ticks }

// Returns the recipe of each of a phrase's figures, by the beat that it starts on.
pub fn recipes_by_beat(phrase: [Note]) -> Map<Int, Recipe> {
  Map.of(phrase, each => (each.ancestry.figure_start, each.ancestry.recipe))
}
