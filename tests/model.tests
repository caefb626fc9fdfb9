// A slow, plain model of what NOTES.md allows, which calls none of the package's own helpers.

import motifs { Brief, Note, Ornament, Recipe, Shape }

// Each note's pitch and length.
pub type Sound = List<(Int, Int)>

pub fn sound_of(notes: [Note]) -> Sound { notes.map(note => (Int(note.pitch), note.ticks)) }

pub data Variant { recipe: Recipe, sound: Sound }

// Each note's rung on the ladder of the scale's pitches, and its length.
type Run = List<(Int, Int)>

// Returns every variant of the motif that keeps within the limits.
pub fn variants_of(brief: Brief) -> List<Variant> {
  ladder = List.filled_by(128, pitch => pitch).filter(pitch => brief.scale.has(pitch))
  upright =
    brief.motif.map(tone => (Int(ladder.count(pitch => pitch < tone.pitch)), Int(tone.ticks)))
  flipped = upright.map(((rung, ticks)) => (upright[0].0 - (rung - upright[0].0), ticks))
  var found = List<Variant>()
  for shape in shapes_of(brief.motif.size) {
    plain = (if shape.is_flipped { flipped } else { upright })[shape.first..shape.last + 1]
    for ornament in Ornament.all {
      run = decorated(plain, ornament)
      if ornament is not :plain and run == plain { continue }
      for shift in -2 * ladder.size..=2 * ladder.size {
        if not run.all(note => 0 <= note.0 + shift < ladder.size) { continue }
        sound = run.map(((rung, ticks)) => (ladder[rung + shift], ticks))
        if keeps_limits(brief, sound) {
          found.push(Variant { recipe: Recipe { shape, shift, ornament }, sound })
        }
      }
    }
  }

  found
}

fn decorated(plain: [(Int, Int)], ornament: Ornament) -> Run {
  var run: Run = []
  for i, (rung, ticks) in plain {
    if ornament is :mordent
        and plain[..i].all(other => other.1 < ticks)
        and plain.all(other => other.1 <= ticks)
        and piece_of(ticks, 3) is some(piece) {
      run.extend([(rung, piece), (rung + 1, piece), (rung, ticks - 2 * piece)])
    } else if plain.get(i + 1) is some((next, _))
        and (ornament is :running or (ornament is :passing and (next - rung).abs() >= 2))
        and piece_of(ticks, 2) is some(piece) {
      // The added note is a step from the next, on the near side if there's room between the two.
      is_below = next - rung >= 2 or next - rung == -1
      run.extend([(rung, ticks - piece), (if is_below { next - 1 } else { next + 1 }, piece)])
    } else {
      run.push((rung, ticks))
    }
  }

  run
}

// An added note is a quarter, an eighth or a sixteenth.
fn piece_of(ticks: Int, pieces: Int) -> Int? {
  [480, 240, 120].filter(piece => ticks % piece == 0 and ticks / piece >= pieces).max()
}

// Shortening keeps the motif's head or its tail.
fn shapes_of(motif_size: Int) -> List<Shape> {
  var shapes = List<Shape>()
  for first in 0..motif_size {
    for last in first..motif_size {
      if first > 0 and last < motif_size - 1 { continue }
      for is_flipped in [false, true] { shapes.push(Shape { first, last, is_flipped }) }
    }
  }

  shapes
}

fn keeps_limits(brief: Brief, sound: Sound) -> Bool {
  sound.all(note => brief.limits.low <= note.0 <= brief.limits.high)
    and every i in 1..sound.size { (sound[i].0 - sound[i - 1].0).abs() <= brief.limits.max_leap }
}
