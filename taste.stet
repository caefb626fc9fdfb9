// Says which of the allowed phrases sound better. Nothing here can rule a phrase out.
//
// The weights were tuned by looking at melodies, and 10 is a mild dislike. A cost for what goes on
// throughout a figure is counted for each beat, or a few long figures would always win.

import random
import ./beats { Beats, beat }
import ./search { Costs, Figure }
import ./variants { Material, Shape, Variant }

// More than all of a phrase's other costs together, so it's paid only when there's no other way.
const last_resort = 1 << 48

// The preferences for one phrase. Its moods last throughout it, which holds it together, and its
// whims change with every beat, which keeps it moving.
pub data Taste {
  material: read Material,
  beats: Beats,
  is_first: Bool,
  mood_seed: u64,
  whim_seeds: List<u64>,
}

pub fn Taste.new(material: Material, phrase: Size, beats: Beats, seed: Int) -> Taste {
  var rng = random.stream(seed, phrase)
  mood_seed = rng.next()
  whim_seeds = List.filled_by(beats, _ => rng.next())
  Taste { material, beats, is_first: phrase == 0, mood_seed, whim_seeds }
}

pub Taste is Costs {
  fn of_figure(self, figure: Figure) -> Int {
    figure.beats * @of_shape(figure) + @of_opening(figure) + @of_meter(figure) + @of_close(figure)
  }

  // A step is the smoothest join, and the same shape a little higher or lower makes a sequence.
  fn of_join(self, before: Variant, after: Variant) -> Int {
    is_sequence = before.recipe.shape == after.recipe.shape
      and (before.recipe.shift - after.recipe.shift).abs() is 1 | 2
    of_interval(after.first_pitch() - before.last_note().pitch) + if is_sequence { 0 } else { 10 }
  }
}

table of_interval(semitones: Int) -> Int {
  0      => 16
  -2..=2 => 0
  else   => 4 * semitones.abs()
}

fn Taste.of_shape(self, figure: Figure) -> Int {
  shape = figure.variant.recipe.shape
  fancy = dislike(@mood_seed, shape, 12) + dislike(@whim_seeds[figure.start], shape, 16)
  fancy + if @is_fragment(figure) { 10 } else { 0 }
}

// Returns a number below the limit, which is always the same for one seed and shape.
fn dislike(seed: u64, shape: Shape, limit: Int) -> Int {
  var rng =
    random.stream(seed, 2 * (shape.first + shape.last) + if shape.is_flipped { 1 } else { 0 })
  rng.below(limit)
}

// A phrase should state the whole idea before breaking it up, and the first, exactly as it was
// given.
fn Taste.of_opening(self, figure: Figure) -> Int {
  if figure.start > 0 { return 0 }

  recipe = figure.variant.recipe
  is_as_given = not (@is_fragment(figure) or recipe.shape.is_flipped)
    and recipe.shift == 0
    and recipe.ornament is :plain
  30 * @material.notes_dropped(figure.variant)
    + if @is_first and not is_as_given { last_resort } else { 0 }
}

// A figure shouldn't straddle a bar line, or have its rhythm changed to reach the next beat.
fn Taste.of_meter(self, figure: Figure) -> Int {
  into_bar = figure.start % @material.bar
  straddles = into_bar > 0 and into_bar + figure.beats > @material.bar
  is_padded = figure.end() < @beats and figure.last_note_ticks() != figure.variant.last_note().ticks
  (if straddles { 30 } else { 0 }) + if is_padded { 15 } else { 0 }
}

// The last note should be long enough to sound like an ending, and not so long that the tune
// stalls.
fn Taste.of_close(self, figure: Figure) -> Int {
  if figure.end() < @beats { return 0 }

  shortest = if @beats >= 6 { 2 * beat } else { beat }
  longest = max(shortest, figure.variant.last_note().ticks)
  held = figure.last_note_ticks()
  (80 * max(shortest - held, 0) + 50 * max(held - longest, 0)) / beat
}

fn Taste.is_fragment(self, figure: Figure) -> Bool { @material.notes_dropped(figure.variant) > 0 }
