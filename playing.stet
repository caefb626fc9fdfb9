// Lays out a melody's notes and chords for playing, timed from its start.

part of melody

// Returns all of the notes in order, timed from the start of the melody.
pub fn Melody.notes(self) -> List<Note> {
  // They're the phrases' notes and no others, and each phrase starts when the plan says.
  claim result.size == notes_before(@phrases, @phrases.size)
  claim every i, phrase in @phrases {
    promises.has_phrase(result, notes_before(@phrases, i), phrase, start_of(@brief.plan, i))
  }

  // What's played has no gap, overlap, stray note or large leap, even from one phrase to the next.
  claim promises.fills(result, start_of(@brief.plan, @phrases.size))
  claim promises.is_within_limits(@brief, result) and promises.come_from_motif(@brief, result)

  // Nothing has been cut or divided into a note that's too short to hear.
  claim promises.can_be_heard(@brief, result)

  // The note that's heard on a strong beat belongs to the chord.
  claim promises.fits_chords(@brief, result, 0)

  // Every phrase ends on time, and on the note that was asked for, which lasts at least a
  // sixteenth.
  claim every i in 0..@phrases.size {
    result.get(notes_before(@phrases, i + 1) - 1) is some(last)
      and last.start + last.ticks == start_of(@brief.plan, i + 1)
      and promises.is_ending_of(@brief.plan, i, last.pitch)
      and last.ticks >= 120
  }

  var timed = List<Note>(), phrase_start = 0
  for number, phrase in @phrases {
    invariant phrase_start == start_of(@brief.plan, number)
    invariant phrase_start == promises.ticks_before(@phrases, number)
    invariant timed.size == notes_before(@phrases, number)

    // Each phrase so far is in its place.
    invariant every i in 0..number {
      promises.has_phrase(timed, notes_before(@phrases, i), @phrases[i], start_of(@brief.plan, i))
    }

    // What's laid out so far ends on the note that the next phrase was checked to join onto.
    invariant if number > 0 {
      timed.size > 0
        and timed[timed.size - 1].pitch == @phrases[number - 1][@phrases[number - 1].size - 1].pitch
    }

    proof is_as_planned(self, number)
    spec before = timed
    for at, each in phrase {
      invariant every k in 0..before.size { timed[k] == before[k] }
      invariant every k in 0..at {
        promises.is_delayed(timed[before.size + k], phrase[k], phrase_start)
      }

      invariant promises.fills(timed, phrase_start + promises.end_of(phrase[..at]))

      timed.push(Note { ..each, start: phrase_start + each.start })
    }

    phrase_start += phrase[phrase.size - 1].end()
  }

  timed
}

// Returns the chords in the order that they're heard, timed from the start of the melody. The last
// is cut at its end.
pub fn Melody.chords(self) -> List<HeardChord> {
  claim if @brief.harmony is some(given) and given.chords.size > 0 {
    are_heard(result, given.chords, start_of(@brief.plan, @phrases.size))
  } else {
    result.is_empty()
  }

  given = @brief.harmony else return []
  var end = 0
  for number, phrase in @phrases {
    proof is_as_planned(self, number)
    end += phrase[phrase.size - 1].end()
  }

  given.heard_until(end)
}

// A repeat has the length and the ending of its original, since it's identical to it.
proof fn is_as_planned(melody: Melody, phrase: Int) {
  require 0 <= phrase < melody.phrases.size
  decreases phrase

  spec notes = melody.phrases[phrase]
  claim notes.size >= 1 and promises.fills(notes, promises.length_of(melody.brief.plan, phrase))
  claim promises.is_ending_of(melody.brief.plan, phrase, notes[notes.size - 1].pitch)

  if melody.brief.plan[phrase] is :repeat(source) { is_as_planned(melody, source) }
}
