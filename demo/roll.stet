// Draws a phrase as text.

import motifs { Ancestry, Note, Pitch, beat }

// Each character is a sixteenth note.
const column_ticks = beat / 4

const pitch_names: List<Text> = ["C", "C#", "D", "D#", "E", "F", "F#", "G", "G#", "A", "A#", "B"]

// Returns a piano roll, in which O starts a note of the motif and * an ornament, and then a line
// on how each figure was made.
pub fn drawn(notes: [Note]) -> Text {
  var pitches = notes.map(note => note.pitch).sorted()
  pitches.dedup()

  var text = ""
  for pitch in pitches.reversed() {
    text.add("  {name_of(pitch).pad_end(4)}{row(notes, pitch)}\n")
  }

  for figure in notes.chunks_by(note => note.ancestry.figure_start) {
    text.add("  {described(figure[0].ancestry)}\n")
  }

  text
}

fn name_of(pitch: Pitch) -> Text { "{pitch_names[pitch % 12]}{pitch / 12 - 1}" }

fn row(notes: [Note], pitch: Pitch) -> Text {
  var text = ""
  for note in notes {
    for column in note.start / column_ticks..note.end() / column_ticks {
      text.add(
        if note.pitch != pitch {
          if column % 4 == 0 { "." } else { " " }
        } else if column > note.start / column_ticks {
          "="
        } else if note.ancestry.detour == 0 {
          "O"
        } else {
          "*"
        }
      )
    }
  }

  text.trim_end()
}

fn described(ancestry: Ancestry) -> Text {
  recipe = ancestry.recipe
  var text = "beat {ancestry.figure_start}: notes {recipe.shape.first} to {recipe.shape.last}"
  if recipe.shape.is_flipped { text.add(", flipped") }
  if recipe.ornament is not :plain { text.add(", {recipe.ornament.name}") }
  if recipe.shift != 0 { text.add(", shifted by {recipe.shift}") }
  if ancestry.quoted_from is some(source) { text.add(", from phrase {source}") }
  text
}
