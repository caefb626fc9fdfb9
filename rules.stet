// Judges finished notes against the brief. It calls nothing that the search uses, so that one slip
// can't be in both, apart from the lookups of a beat's chord and its notes, which are proved.

import ./beats { beat }
import ./brief { Brief }
import ./chart { Chart }
import ./note { Note }
import ./promises
import ./scale { Pitch }

// Whether the phrases fill their beats, reach their endings, keep to the scale and the limits, fit
// the chords, and have no note that's too short. A repeat's length and ending follow from its being
// identical to its source.
pub fn are_kept(wanted: Brief, phrases: [List<Note>]) -> Bool {
  claim result == promises.meets_brief(wanted, phrases)

  phrases.size == wanted.plan.size
    and phrases.all(notes => notes.size >= 1 and keeps_limits(wanted, notes))
    and phrases.all(notes => are_long_enough(wanted, notes))
    and phrases.all(notes => last_of(notes).ticks >= beat / 4)
    and (every i in 1..phrases.size { can_follow(wanted, last_of(phrases[i - 1]), phrases[i][0]) })
    and fit_chords(wanted, phrases)
    and every i, part in wanted.plan {
      match part {
        :grown(outline) =>
          fills(phrases[i], outline.beats * beat) and last_of(phrases[i]).pitch == outline.ending
        :repeat(_) => true
      }
    }
}

fn fills(notes: [Note], ticks: Int) -> Bool {
  claim result == promises.fills(notes, ticks)

  notes[0].start == 0
    and last_of(notes).end() == ticks
    and notes.all(each => each.ticks > 0)
    and every i in 1..notes.size { notes[i].start == notes[i - 1].end() }
}

fn keeps_limits(wanted: Brief, notes: [Note]) -> Bool {
  claim result == promises.is_within_limits(wanted, notes)

  notes.all(
    each => wanted.limits.low <= each.pitch <= wanted.limits.high and wanted.scale.has(each.pitch)
  ) and every i in 1..notes.size { can_follow(wanted, notes[i - 1], notes[i]) }
}

fn are_long_enough(wanted: Brief, notes: [Note]) -> Bool {
  claim result == promises.can_be_heard(wanted, notes)

  notes.all(each => {
    each.ticks >= beat / 4
      or (wanted.motif.get(each.ancestry.motif_note) is some(tone) and each.ticks >= tone.ticks)
  })
}

fn fit_chords(wanted: Brief, phrases: [List<Note>]) -> Bool {
  claim result == every i, notes in phrases {
    promises.fits_chords(wanted, notes, promises.ticks_before(phrases, i))
  }

  chart = Chart.new(wanted.harmony else return true)
  var delay = 0
  for notes in phrases {
    if not notes.all(each => can_sound(chart, each.pitch, delay + each.start, each.ticks)) {
      return false
    }

    delay += last_of(notes).end()
  }

  true
}

fn can_sound(chart: Chart, pitch: Pitch, start: Int, ticks: Int) -> Bool {
  claim result == promises.can_sound(chart.given, pitch, start, ticks)

  every at in start.ceil_div(beat)..(start + ticks).ceil_div(beat) { suits_beat(chart, pitch, at) }
}

fn suits_beat(chart: Chart, pitch: Pitch, beat_number: Int) -> Bool {
  claim result == promises.suits_beat(chart.given, pitch, beat_number)

  footing = chart.on(beat_number) else return true
  not footing.is_strong or chart.given.chords[footing.chord].has(pitch)
}

fn can_follow(wanted: Brief, before: Note, after: Note) -> Bool {
  (after.pitch - before.pitch).abs() <= wanted.limits.max_leap
}

fn last_of(notes: [Note]) -> Note { notes[notes.size - 1] }
