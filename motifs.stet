// Grows a melody from a short motif.

pub module

import ./beats as timing
import ./brief
import ./curve
import ./edit_error
import ./harmony
import ./melody
import ./note
import ./ornaments
import ./scale
import ./variants

// Ticks in one beat.
pub const beat = timing.beat

// What you bring.
pub type Brief = brief.Brief
pub type Tone = variants.Tone
pub type Scale = scale.Scale
pub type Limits = variants.Limits
pub type Harmony = harmony.Harmony
pub type Chord = harmony.Chord
pub type Part = brief.Part
pub type Outline = brief.Outline
pub type Pitch = scale.Pitch
pub type Level = curve.Level
pub type Ticks = timing.Ticks
pub type Beats = timing.Beats

// What you get.
pub type Melody = melody.Melody
pub type Note = note.Note
pub type HeardChord = harmony.HeardChord
pub type Ancestry = note.Ancestry
pub type Recipe = variants.Recipe
pub type Shape = variants.Shape
pub type Ornament = ornaments.Ornament
pub type BriefError = brief.BriefError
pub type EditError = edit_error.EditError

// A phrase that's grown from the motif alone.
pub fn fresh(beats: Beats, ending: Pitch) -> Part { :grown(Outline { beats, ending }) }

// A phrase that starts out as an earlier one did, and then finds its own way to its ending.
pub fn quote(source: Size, beats: Beats, ending: Pitch) -> Part {
  :grown(Outline { beats, ending, quotes: source })
}

// A phrase that's identical to an earlier one.
pub fn repeat(source: Size) -> Part { :repeat(source) }
