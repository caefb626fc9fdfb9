// Judges a finished melody by the rules in README.md and NOTES.md: its lengths, endings, limits,
// ancestry, variants, loudness and chords. It uses the model, and none of the package's own checks.

import motifs { Brief, Chord, HeardChord, Melody, Note }
import ./model { outline_of, sound_of }

pub fn expect_lawful(melody: Melody) {
  brief = melody.brief
  notes = melody.notes()
  var at = 0, time = 0, phrase_end = 0
  for phrase, part in brief.plan {
    outline = outline_of(brief, phrase)
    phrase_start = phrase_end
    phrase_end += outline.beats * 480
    var heard = List<Note>()
    while time < phrase_end {
      expect notes[at].start == time and notes[at].ticks > 0
      heard.push(Note { ..notes[at], start: time - phrase_start })
      time += notes[at].ticks
      at += 1
    }

    expect time == phrase_end and notes[at - 1].pitch == outline.ending
    expect notes[at - 1].ticks >= 120
    expect heard == melody.phrases[phrase]
    if part is :repeat(source) { expect heard == melody.phrases[source] }
  }

  expect at == notes.size
  for i, note in notes {
    expect brief.limits.low <= note.pitch <= brief.limits.high
    expect 1 <= note.velocity <= 127
    if i > 0 {
      expect (note.pitch - notes[i - 1].pitch).abs() <= brief.limits.max_leap
    }
  }

  expect_true_ancestry(melody)
  expect_made_of_variants(melody)
  expect_curves_loudness(melody)
  expect_accompanied(melody)
}

// The chords come back as they're played, and the note that's heard on a strong beat is in its
// chord.
fn expect_accompanied(melody: Melody) {
  notes = melody.notes()
  var chords = List<HeardChord>(), sounding = 0
  for beat, played in model.accompaniment_of(melody.brief) {
    while notes[sounding].start + notes[sounding].ticks <= beat * 480 { sounding += 1 }

    expect not played.is_strong or model.belongs_to(played.chord, notes[sounding].pitch)
    if played.starts_chord {
      Chord { root, semitones, .. } = played.chord
      chords.push(HeardChord { start: beat * 480, ticks: 0, root, semitones })
    }

    chords[chords.size - 1].ticks += 480
  }

  expect melody.chords() == chords
}

// A note is as loud as the curve on the beat where it's first heard, and is accented if it begins a
// bar there. Without a harmony, a figure's first note is.
fn expect_curves_loudness(melody: Melody) {
  brief = melody.brief
  lengths = List.filled_by(brief.plan.size, phrase => Int(outline_of(brief, phrase).beats))
  total = lengths.sum()
  for phrase, notes in melody.phrases {
    first_beat = lengths[..model.original_of(brief, phrase)].sum()
    for note in notes {
      level = model.level_on(brief.intensity, first_beat + note.start / 480, total)
      is_accented = match brief.harmony {
        some(harmony) =>
          note.start % 480 == 0 and (first_beat + note.start / 480) % harmony.beats_per_bar == 0
        none => note.start == note.ancestry.figure_start * 480
      }

      expect note.velocity == 44 + 2 * level / 3 + if is_accented { 8 } else { 0 }
    }
  }
}

// Each figure sounds just as its recipe says, apart from the length of its last note.
fn expect_made_of_variants(melody: Melody) {
  brief = melody.brief
  sounds = Map.of(model.variants_of(brief), variant => (variant.recipe, variant.sound))
  for phrase, notes in melody.phrases {
    for figure in notes.chunks_by(note => note.ancestry.figure_start) {
      ancestry = figure[0].ancestry
      sound = sounds[ancestry.recipe]
      beats = model.beats_of(sound)
      if figure.last() == notes.last() {
        beats_left = outline_of(brief, phrase).beats - ancestry.figure_start
        expect model.fitted(sound, beats_left) == sound_of(figure)
        expect beats_left - beats <= model.longest_hold(brief)
      } else {
        expect model.fitted(sound, beats) == sound_of(figure)
        expect not model.may_only_close(brief, ancestry.recipe)
      }
    }
  }
}

// Follows each note's ancestry from the motif, which also shows that the note is in the scale.
fn expect_true_ancestry(melody: Melody) {
  motif = melody.brief.motif
  ladder = List.filled_by(128, pitch => pitch).filter(pitch => melody.brief.scale.has(pitch))
  rungs = motif.map(tone => ladder.count(pitch => pitch < tone.pitch))
  for phrase, notes in melody.phrases {
    for note in notes {
      ancestry = note.ancestry
      shape = ancestry.recipe.shape
      rise = (rungs[ancestry.motif_note] - rungs[0]) * if shape.is_flipped { -1 } else { 1 }
      expect note.pitch == ladder[rungs[0] + rise + ancestry.recipe.shift + ancestry.detour]
      expect melody.brief.plan[ancestry.grown_in] is :grown(_)
      expect melody.phrases[ancestry.grown_in] == notes
      if melody.brief.plan[phrase] is :grown(_) { expect ancestry.grown_in == phrase }
    }

    for figure in notes.chunks_by(note => note.ancestry.figure_start) {
      expect_motifs_rhythm(melody.brief, figure)
    }
  }
}

// Each of the motif's notes that a figure keeps starts just when the motif's rhythm says.
fn expect_motifs_rhythm(brief: Brief, figure: [Note]) {
  ancestry = figure[0].ancestry
  var time = ancestry.figure_start * 480, count = 0
  for motif_note in ancestry.recipe.shape.first..=ancestry.recipe.shape.last {
    offspring = figure.filter(note => note.ancestry.motif_note == motif_note)
    expect offspring[0].start == time and offspring[0].ancestry.detour == 0
    expect offspring.size == 1 or ancestry.recipe.ornament is not :plain
    time += brief.motif[motif_note].ticks
    count += offspring.size
  }

  expect count == figure.size and figure.all(note => note.ancestry.recipe == ancestry.recipe)
}
