// Draws a phrase as text.

import motifs { Ancestry, HeardChord, Melody, Note, Pitch, beat }

// Each character is a sixteenth note.
const column_ticks = beat / 4

const pitch_names: List<Text> = ["C", "C#", "D", "D#", "E", "F", "F#", "G", "G#", "A", "A#", "B"]

// Returns a phrase's chords above a piano roll, in which O starts a note of the motif and * an
// ornament, and then a line on how each figure was made.
pub fn drawn(melody: Melody, phrase: Size) -> Text {
  notes = melody.phrases[phrase]
  start = melody.phrases[..phrase].sum(earlier => ticks_in(earlier))
  var pitches = notes.map(note => note.pitch).sorted()
  pitches.dedup()

  var text = "      {chord_row(melody.chords(), start, start + ticks_in(notes))}\n"
  for pitch in pitches.reversed() {
    text.add("  {name_of(pitch).pad_end(4)}{row(notes, pitch)}\n")
  }

  for figure in notes.chunks_by(note => note.ancestry.figure_start) {
    text.add("  {described(figure[0].ancestry)}\n")
  }

  text
}

fn ticks_in(notes: [Note]) -> Int { notes.sum(note => note.ticks) }

// Names each chord that's heard between two ticks of the melody, in the column where it's first
// heard.
fn chord_row(chords: [HeardChord], start: Int, end: Int) -> Text {
  var text = ""
  for chord in chords {
    if chord.start + chord.ticks <= start or chord.start >= end { continue }
    text = text.pad_end(max(chord.start - start, 0) / column_ticks) + symbol_of(chord)
  }

  text
}

fn symbol_of(chord: HeardChord) -> Text {
  root = pitch_names[chord.root % 12]
  match chord.semitones {
    [0, 4, 7] => root
    [0, 3, 7] => "{root}m"
    else => "{root}{chord.semitones}"
  }
}

fn name_of(pitch: Pitch) -> Text { "{pitch_names[pitch % 12]}{pitch / 12 - 1}" }

fn row(notes: [Note], pitch: Pitch) -> Text {
  var text = ""
  for note in notes {
    for column in note.start / column_ticks..note.end() / column_ticks {
      text.add(
        if note.pitch != pitch {
          if column % 4 == 0 { "." } else { " " }
        } else if column > note.start / column_ticks {
          "="
        } else if note.ancestry.detour == 0 {
          "O"
        } else {
          "*"
        }
      )
    }
  }

  text.trim_end()
}

fn described(ancestry: Ancestry) -> Text {
  recipe = ancestry.recipe
  var text = "beat {ancestry.figure_start}: notes {recipe.shape.first} to {recipe.shape.last}"
  if recipe.shape.is_flipped { text.add(", flipped") }
  if recipe.ornament is not :plain { text.add(", {recipe.ornament.name}") }
  if recipe.shift != 0 { text.add(", shifted by {recipe.shift}") }
  if ancestry.quoted_from is some(source) { text.add(", from phrase {source}") }
  text
}
