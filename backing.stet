// What one phrase is played over, taking in every place where it's heard.
//
// The search asks about each variant on each beat. So the answers are kept as running totals, and
// cost the same however long a note is and however often the phrase is repeated.

import ./beats { Beats, beat }
import ./chart { Chart }
import ./scale { Pitch, Scale }

pub type Backing {
  pub readonly hearings: Size,
  beats_per_bar: Beats,
  first_start: Int,
  totals: List<Totals>,  // Up to each beat of the phrase, and up to its end.
}

// The beats that a pitch would sound on while it's outside their chord. A beat that isn't strong
// is `middle` if its bar is half over during it, or as it begins.
pub data Clashes { strong: Int = 0, middle: Int = 0, other: Int = 0 }

// The arrays have an entry for each of an octave's pitches, from C up. `wrong_beats` counts the
// beats on which that pitch is the chord's wrong third.
data Totals {
  bar_lines: Int = 0,
  clashes: [Clashes; 12] = [Clashes {}; 12],
  wrong_beats: [Int; 12] = [0; 12],
}

// `heard_at` has each beat of the melody on which the phrase starts, in order.
pub fn Backing.new(chart: Chart, scale: Scale, heard_at: [Int], beats: Beats) -> Backing {
  require heard_at.size >= 1

  var so_far = Totals {}, totals: List<Totals> = [so_far]
  for at in 0..beats {
    for start in heard_at { so_far.add_beat(chart, scale, start + at) }
    totals.push(so_far)
  }

  Backing {
    hearings: heard_at.size,
    beats_per_bar: chart.given.beats_per_bar,
    first_start: heard_at[0],
    totals,
  }
}

fn Totals.add_beat(edit self, chart: Chart, scale: Scale, beat_number: Int) {
  into_bar = beat_number % chart.given.beats_per_bar
  if into_bar == 0 { @bar_lines += 1 }

  footing = chart.on(beat_number) else return
  chord = chart.given.chords[footing.chord]
  for pitch in 0..12 {
    if chord.has(pitch) { continue }
    if chord.is_wrong_third(pitch, scale) { @wrong_beats[pitch] += 1 }
    if footing.is_strong {
      @clashes[pitch].strong += 1
    } else if into_bar == chart.given.beats_per_bar / 2 {
      @clashes[pitch].middle += 1
    } else {
      @clashes[pitch].other += 1
    }
  }
}

// Whether a bar begins on this tick of the phrase. Only the first hearing counts, since a repeat
// has to have the same accents.
pub fn Backing.begins_bar(self, tick: Int) -> Bool {
  (@first_start * beat + tick) % (@beats_per_bar * beat) == 0
}

// The bar lines that fall strictly between two beats of the phrase, over all of its hearings.
pub fn Backing.bar_lines_between(self, start: Int, end: Int) -> Int {
  @totals[end].bar_lines - @totals[start + 1].bar_lines
}

// The clashes of a note that lasts from one tick of the phrase to another, over all of its
// hearings. A beat counts if the note is sounding as it begins.
pub fn Backing.clashes(self, pitch: Pitch, start: Int, end: Int) -> Clashes {
  before = @totals[start.ceil_div(beat)].clashes[pitch % 12]
  after = @totals[end.ceil_div(beat)].clashes[pitch % 12]
  Clashes {
    strong: after.strong - before.strong,
    middle: after.middle - before.middle,
    other: after.other - before.other,
  }
}

// The ticks for which such a note is a wrong third, over all of its hearings. Every tick counts.
pub fn Backing.wrong_ticks(self, pitch: Pitch, start: Int, end: Int) -> Int {
  // Most pitches never are, and the search asks about every note.
  if @totals[@totals.size - 1].wrong_beats[pitch % 12] == 0 { return 0 }
  @wrong_ticks_before(pitch, end) - @wrong_ticks_before(pitch, start)
}

fn Backing.wrong_ticks_before(self, pitch: Pitch, tick: Int) -> Int {
  before = @totals[tick / beat].wrong_beats[pitch % 12]
  after = @totals[tick.ceil_div(beat)].wrong_beats[pitch % 12]
  before * beat + (after - before) * (tick % beat)
}
