// A slow, plain model of what README.md and NOTES.md allow, which calls none of the package's
// helpers but `Scale.has`.

import motifs { Brief, Chord, Level, Melody, Note, Ornament, Outline, Recipe, Shape }

// Each note's pitch and length.
pub type Sound = List<(Int, Int)>

pub fn sound_of(notes: [Note]) -> Sound { notes.map(note => (Int(note.pitch), note.ticks)) }

pub data Variant { recipe: Recipe, sound: Sound }

// Each note's rung on the ladder of the scale's pitches, and its length.
type Run = List<(Int, Int)>

// Returns every variant of the motif that keeps within the limits.
pub fn variants_of(brief: Brief) -> List<Variant> {
  ladder = List.filled_by(128, pitch => pitch).filter(pitch => brief.scale.has(pitch))
  upright =
    brief.motif.map(tone => (Int(ladder.count(pitch => pitch < tone.pitch)), Int(tone.ticks)))
  flipped = upright.map(((rung, ticks)) => (upright[0].0 - (rung - upright[0].0), ticks))
  var found = List<Variant>()
  for shape in shapes_of(brief.motif.size) {
    plain = (if shape.is_flipped { flipped } else { upright })[shape.first..shape.last + 1]
    for ornament in Ornament.all {
      run = decorated(plain, ornament)
      if ornament is not :plain and run == plain { continue }
      for shift in -2 * ladder.size..=2 * ladder.size {
        if not run.all(note => 0 <= note.0 + shift < ladder.size) { continue }
        sound = run.map(((rung, ticks)) => (ladder[rung + shift], ticks))
        if keeps_limits(brief, sound) {
          found.push(Variant { recipe: Recipe { shape, shift, ornament }, sound })
        }
      }
    }
  }

  found
}

fn decorated(plain: [(Int, Int)], ornament: Ornament) -> Run {
  var run: Run = []
  for i, (rung, ticks) in plain {
    if ornament is :mordent
        and plain[..i].all(other => other.1 < ticks)
        and plain.all(other => other.1 <= ticks)
        and piece_of(ticks, 3) is some(piece) {
      run.extend([(rung, piece), (rung + 1, piece), (rung, ticks - 2 * piece)])
    } else if plain.get(i + 1) is some((next, _))
        and (ornament is :running or (ornament is :passing and (next - rung).abs() >= 2))
        and piece_of(ticks, 2) is some(piece) {
      // The added note is a step from the next, on the near side if there's room between the two.
      is_below = next - rung >= 2 or next - rung == -1
      run.extend([(rung, ticks - piece), (if is_below { next - 1 } else { next + 1 }, piece)])
    } else {
      run.push((rung, ticks))
    }
  }

  run
}

// An added note is a quarter, an eighth or a sixteenth.
fn piece_of(ticks: Int, pieces: Int) -> Int? {
  [480, 240, 120].filter(piece => ticks % piece == 0 and ticks / piece >= pieces).max()
}

// Shortening keeps the motif's head or its tail.
fn shapes_of(motif_size: Int) -> List<Shape> {
  var shapes = List<Shape>()
  for first in 0..motif_size {
    for last in first..motif_size {
      if first > 0 and last < motif_size - 1 { continue }
      for is_flipped in [false, true] { shapes.push(Shape { first, last, is_flipped }) }
    }
  }

  shapes
}

fn keeps_limits(brief: Brief, sound: Sound) -> Bool {
  sound.all(note => brief.limits.low <= note.0 <= brief.limits.high)
    and every i in 1..sound.size { (sound[i].0 - sound[i - 1].0).abs() <= brief.limits.max_leap }
}

pub fn original_of(brief: Brief, phrase: Int) -> Int {
  if brief.plan[phrase] is :repeat(source) { original_of(brief, source) } else { phrase }
}

pub fn outline_of(brief: Brief, phrase: Int) -> Outline {
  :grown(outline) = brief.plan[original_of(brief, phrase)] else panic("it isn't a repeat")
  outline
}

// The beat of the melody on which a phrase starts. For the one after the last, it's the end.
pub fn first_beat_of(brief: Brief, phrase: Int) -> Int {
  List.filled_by(phrase, earlier => Int(outline_of(brief, earlier).beats)).sum()
}

pub data Accompaniment { chord: Chord, starts_chord: Bool, is_strong: Bool }

// Plays the chords round and round, with an entry for each of the melody's beats if there are any.
pub fn accompaniment_of(brief: Brief) -> List<Accompaniment> {
  harmony = brief.harmony else return []
  total = first_beat_of(brief, brief.plan.size)
  var played = List<Accompaniment>()
  while harmony.chords.size > 0 and played.size < total {
    for chord in harmony.chords {
      for beat in 0..min(Int(chord.beats), total - played.size) {
        is_strong = beat == 0 or played.size % harmony.beats_per_bar == 0
        played.push(Accompaniment { chord, starts_chord: beat == 0, is_strong })
      }
    }
  }

  played
}

pub fn belongs_to(chord: Chord, pitch: Int) -> Bool {
  chord.semitones.any(above => (pitch - chord.root - above) % 12 == 0)
}

// Returns the third that a chord lacks, if it has the other and that's outside the scale.
fn wrong_third_of(brief: Brief, chord: Chord) -> Int? {
  thirds = [(chord.root + 3) % 12, (chord.root + 4) % 12]
  [has] = thirds.filter(third => belongs_to(chord, third)) else return none
  if brief.scale.has(has) { none } else { thirds.sum() - has }
}

// What a chord asks of a phrase, on a beat that's counted back from the phrase's end.
data Demand { beats_left: Int, chord: Chord, is_strong: Bool, wrong_third: Int? }

// Returns one for each beat that's strong or has a wrong third, at each place where the phrase is
// heard.
fn demands_on(brief: Brief, phrase: Int) -> List<Demand> {
  played = accompaniment_of(brief)
  var demands = List<Demand>()
  for place in 0..brief.plan.size {
    if played.is_empty() or original_of(brief, place) != phrase { continue }
    end = first_beat_of(brief, place + 1)
    for beat in first_beat_of(brief, place)..end {
      Accompaniment { chord, is_strong, .. } = played[beat]
      wrong_third = wrong_third_of(brief, chord)
      if is_strong or wrong_third is not none {
        demands.push(Demand { beats_left: end - beat, chord, is_strong, wrong_third })
      }
    }
  }

  demands
}

// Whether a sound that starts this many beats before the phrase's end fits each strong beat in it.
fn meets(demands: [Demand], sound: Sound, beats_left: Int) -> Bool {
  demands.all(demand => {
    if not demand.is_strong { return true }
    var ticks_to_go = (beats_left - demand.beats_left) * 480
    for (pitch, ticks) in sound {
      if 0 <= ticks_to_go < ticks { return belongs_to(demand.chord, pitch) }
      ticks_to_go -= ticks
    }

    true
  })
}

// The ticks for which such a sound plays wrong thirds.
fn wrong_ticks_in(demands: [Demand], sound: Sound, beats_left: Int) -> Int {
  var total = 0
  for demand in demands {
    wrong_third = demand.wrong_third else continue
    from = (beats_left - demand.beats_left) * 480
    var start = 0
    for (pitch, ticks) in sound {
      if pitch % 12 == wrong_third {
        total += max(min(start + ticks, from + 480) - max(start, from), 0)
      }

      start += ticks
    }
  }

  total
}

// The ticks for which a phrase that isn't a repeat plays wrong thirds, wherever it's heard.
pub fn wrong_ticks_of(brief: Brief, phrase: Int, sound: Sound) -> Int {
  wrong_ticks_in(demands_on(brief, phrase), sound, outline_of(brief, phrase).beats)
}

// One way to fill a phrase, with the recipe of the variant that opens it.
pub data Way { opening: Recipe, sound: Sound, wrong_ticks: Int }

// A sound that lasts until the phrase's end.
data Finish { sound: Sound, wrong_ticks: Int }

// Returns the ways to fill a phrase that isn't a repeat. There can be far too many to list, so for
// each opening it keeps the two sounds with the least of wrong thirds. That's enough to have the
// best one that differs from any given sound.
pub fn ways_to_fill(brief: Brief, phrase: Int) -> List<Way> {
  variants = variants_of(brief)
  outline = outline_of(brief, phrase)
  demands = demands_on(brief, phrase)

  // For each number of beats that's left, the sounds that can finish the phrase, by first pitch.
  var finishes = [Map<Int, List<Finish>>()].list()
  for beats_left in 1..outline.beats {
    var by_pitch = Map<Int, List<Finish>>()
    for variant in variants {
      edit kept = by_pitch.get_or_insert(variant.sound[0].0, [])
      if not would_keep(kept, 0) { continue }
      for finish in finishes_from(brief, variant, beats_left, outline.ending, demands, finishes) {
        keep_two(edit kept, finish)
      }
    }

    finishes.push(by_pitch)
  }

  variants.filter(variant => can_open(brief, phrase, variant)).flat_map(variant => {
    finishes_from(brief, variant, outline.beats, outline.ending, demands, finishes)
      .map(each => Way {
        opening: variant.recipe,
        sound: each.sound,
        wrong_ticks: each.wrong_ticks,
      })
  })
}

// A phrase has to join onto the one before it, wherever it's heard.
fn can_open(brief: Brief, phrase: Int, variant: Variant) -> Bool {
  every place in 1..brief.plan.size {
    original_of(brief, place) != phrase
      or (variant.sound[0].0 - outline_of(brief, place - 1).ending).abs() <= brief.limits.max_leap
  }
}

// Returns the best two sounds that start with the variant and finish the phrase.
fn finishes_from(
  brief: Brief,
  variant: Variant,
  beats_left: Int,
  ending: Int,
  demands: [Demand],
  finishes: [Map<Int, List<Finish>>],
) -> List<Finish> {
  var kept = List<Finish>()
  beats = beats_of(variant.sound)
  last_pitch = variant.sound[variant.sound.size - 1].0
  if last_pitch == ending and beats_left <= beats + longest_hold(brief) {
    sound = fitted(variant.sound, beats_left)
    if sound[sound.size - 1].1 >= 120 and meets(demands, sound, beats_left) {
      kept.push(Finish { sound, wrong_ticks: wrong_ticks_in(demands, sound, beats_left) })
    }
  }

  if beats >= beats_left or may_only_close(brief, variant.recipe) { return kept }
  padded = fitted(variant.sound, beats)
  if not meets(demands, padded, beats_left) { return kept }
  own_ticks = wrong_ticks_in(demands, padded, beats_left)
  for first_pitch, rests in finishes[beats_left - beats] {
    if (first_pitch - last_pitch).abs() > brief.limits.max_leap { continue }
    for rest in rests {
      wrong_ticks = own_ticks + rest.wrong_ticks
      if would_keep(kept, wrong_ticks) {
        keep_two(edit kept, Finish { sound: padded + rest.sound, wrong_ticks })
      }
    }
  }

  kept
}

// The whole beats that a sound takes up.
pub fn beats_of(sound: Sound) -> Int { (sound.sum(note => note.1) + 479) / 480 }

// The most beats that a phrase's last note may be held for, beyond those of its variant.
pub fn longest_hold(brief: Brief) -> Int {
  max(4, beats_of(brief.motif.map(tone => (Int(tone.pitch), Int(tone.ticks)))))
}

pub fn may_only_close(brief: Brief, recipe: Recipe) -> Bool {
  brief.motif.size > 1 and recipe.shape.first == recipe.shape.last
}

// Cuts or holds the last note to fit. If there's no room for it, its length is 0 or less.
pub fn fitted(sound: Sound, beats: Int) -> Sound {
  others = sound[..sound.size - 1]
  others + [(sound[sound.size - 1].0, beats * 480 - others.sum(note => note.1))]
}

fn would_keep(kept: [Finish], wrong_ticks: Int) -> Bool {
  kept.size < 2 or wrong_ticks < kept[1].wrong_ticks
}

fn keep_two(edit kept: List<Finish>, finish: Finish) {
  kept.push_unique(finish)
  kept.sort_by(each => each.wrong_ticks)
  kept.truncate(2)
}

// The curve's first point is on the melody's first beat, its last is on the last, and straight
// lines join them.
pub fn level_on(points: [Level], beat: Int, total_beats: Int) -> Int {
  if beat == 0 or points.size == 1 { return points[0] }

  // Stretching time by the number of lines puts every point on a whole number.
  line_length = total_beats - 1
  var along = beat * (points.size - 1), line = 0
  while along > line_length {
    along -= line_length
    line += 1
  }

  points[line] + (points[line + 1] - points[line]) * along / line_length
}

pub fn has_alternative(melody: Melody, phrase: Int) -> Bool {
  ways = ways_to_fill(melody.brief, original_of(melody.brief, phrase))
  ways.any(way => way.sound != sound_of(melody.phrases[phrase]))
}

// Returns the phrases that an edit has to grow again, which is none of them if a lock refuses it.
pub fn due_phrases(brief: Brief, locked: Set<Int>, asked: Int) -> List<Int> {
  List.filled_by(brief.plan.size, i => i).filter(i => should_regrow(brief, locked, asked, i))
}

// Identical phrases change together or not at all. They change if none of them is locked, and one
// was asked for or they quote a phrase that changes.
fn should_regrow(brief: Brief, locked: Set<Int>, asked: Int, phrase: Int) -> Bool {
  original = original_of(brief, phrase)
  if locked.any(other => original_of(brief, other) == original) { return false }
  original == original_of(brief, asked)
    or (brief.plan[original] is :grown(outline)
      and outline.quotes is some(source)
      and should_regrow(brief, locked, asked, source))
}
