// What's proved about several of a melody's calls together. None of this is compiled.

import ./chart
import ./harmony { Harmony }
import ./melody { Melody }
import ./note { Note }
import ./promises { start_of }
import ./scale

// If you play `notes()` over `chords()`, they never clash as a bar or a chord begins.
pub proof fn never_clashes(melody: Melody, given: Harmony, i: Size, each: Note, beat_number: Int) {
  require melody.brief.harmony == given
  require i < melody.chords().size and melody.notes().has(each)

  spec heard = melody.chords()[i]
  spec tick = beat_number * 480

  require heard.start <= tick < heard.start + heard.ticks
  require each.start <= tick < each.start + each.ticks
  require tick == heard.start or beat_number % given.beats_per_bar == 0

  claim scale.is_listed(heard.root, heard.semitones, each.pitch)

  spec end = start_of(melody.brief.plan, melody.phrases.size)
  chart.is_as_heard(melody.chords(), given.chords, end, i, beat_number)
}
