// A finished melody.

import ./brief { Brief, BriefError, Outline }
import ./grower { Grower }
import ./taste { Quoted }
import ./note { Note }

// `phrases` has the notes of each phrase in the plan, timed from that phrase's own start.
pub type Melody { pub readonly brief: Brief, pub readonly phrases: List<List<Note>> }

Melody is Equal

// Grows a melody. The same brief and seed always give the same one.
pub fn Melody.grow(take brief: Brief, seed: Int) -> Melody fails BriefError {
  brief.check()

  growing = Grower.new(brief, seed)
  var phrases = List<List<Note>>()
  for phrase, part in brief.plan {
    notes = match part {
      :grown(outline) => growing.grow(phrase, quoted_by(outline, phrases))
      :repeat(source) => copy phrases[source]
    }

    phrases.push(notes)
  }

  Melody { brief, phrases }
}

fn quoted_by(outline: Outline, phrases: [List<Note>]) -> Quoted? {
  source = try outline.quotes
  Quoted { phrase: source, recipes: note.recipes_by_beat(phrases[source]) }
}

// Returns all of the notes in order, timed from the start of the melody.
pub fn Melody.notes(self) -> List<Note> {
  var timed = List<Note>(), phrase_start = 0
  for phrase in @phrases {
    for each in phrase {
      timed.push(Note { ..each, start: phrase_start + each.start })
    }

    phrase_start += phrase[phrase.size - 1].end()
  }

  timed
}
