// Says which of the allowed phrases sound better. Nothing here can rule a phrase out.
//
// The weights were tuned by looking at melodies, and 10 is a mild dislike. A cost for what goes on
// throughout a figure is counted for each beat, or a few long figures would always win.

import random
import ./backing { Backing }
import ./beats { beat }
import ./curve { Level }
import ./note { Note }
import ./ornaments { Ornament }
import ./scale { Pitch }
import ./search { Cost, Costs, Figure }
import ./variants { Limits, Material, Recipe, Shape, Variant }

// An earlier phrase to quote, with the recipe of each of its figures by the beat that it starts on.
pub data Quoted { phrase: Size, recipes: Map<Int, Recipe> }

fn Quoted.has_shape_of(self, figure: Figure) -> Bool {
  @recipes.get(figure.start)?.shape == figure.variant.recipe.shape
}

// What's known of a phrase before it's grown. `levels` has the intensity on each of its beats, and
// `home` is the pitch that the melody lives around. If it has to sound different, `unlike` has
// its old notes. It has a backing if the brief has a harmony.
pub data Setting {
  phrase: Size,
  levels: [Level],
  home: Int,
  quoted: Quoted?,
  unlike: [Note],
  backing: read Backing? = none,
}

// A quotation follows its source for the first half of the phrase, and then finds its own way.
fn Setting.to_follow(self, figure: Figure) -> read Quoted? {
  if 2 * figure.start < @levels.size { @quoted } else { none }
}

// Returns the phrase that gave a figure its shape, if any did.
pub fn Setting.source_of(self, figure: Figure) -> Size? {
  quoted = try @to_follow(figure)
  if quoted.has_shape_of(figure) { quoted.phrase } else { none }
}

// The preferences for one phrase. Its moods last throughout it, which holds it together, and its
// whims change with every beat, which keeps it moving.
pub type Taste {
  material: read Material,
  setting: Setting,
  beats: Size,
  opens_flipped: Bool,
  mood_seed: u64,
  whim_seeds: List<u64>,
  aims: List<Int>,    // The pitch that each beat should be near.
  note_spacing: Int,  // The mean ticks from one note to the next in the busiest variant.
}

pub fn Taste.new(material: Material, setting: Setting, seed: Int) -> Taste {
  var rng = random.stream(seed, setting.phrase)
  beats = setting.levels.size
  opens_flipped = setting.phrase > 0 and rng.below(3) > 0
  mood_seed = rng.next()
  whim_seeds = List.filled_by(beats, _ => rng.next())
  aims = aims_for(setting, material.limits, rng.below(beats))

  // With no variants, there's no figure to judge.
  note_spacing = material.variants.map(each => each.beats() * beat / each.notes.size).min() else 0
  Taste { material, setting, beats, opens_flipped, mood_seed, whim_seeds, aims, note_spacing }
}

// The tune climbs with the intensity, and arches over one beat of each phrase. It uses only the
// part of the range that's near home, so that a generous range doesn't make it swoop.
fn aims_for(setting: Setting, limits: Limits, peak: Int) -> List<Int> {
  low = max(Int(limits.low), setting.home - 7)
  high = min(Int(limits.high), setting.home + 17)
  List.filled_by(setting.levels.size, i => {
    arch = 25 - 35 * (i - peak).abs() / setting.levels.size
    percent = 10 + setting.levels[i] * 7 / 10 + arch
    low + (high - low) * percent / 100
  })
}

pub Taste is Costs {
  fn of_figure(self, figure: Figure) -> Cost {
    each_beat =
      @of_shape(figure) + @of_ornament(figure) + @of_register(figure) + @of_staleness(figure)
    once = @of_opening(figure) + @of_straying(figure) + @of_meter(figure) + @of_close(figure)
    Cost {
      misses_opening: @misses_opening(figure),
      wrong_ticks: if @setting.backing is some(backing) { figure.wrong_ticks(backing) } else { 0 },
      dislike: figure.beats * each_beat + once + @of_clashes(figure) - @credit_for_notes(figure),
    }
  }

  // A phrase's ending is often far from the register that the next one aims for, so this join needs
  // more weight than the others. A quotation would still rather start where its source did.
  fn of_entry(self, heard: Pitch, opening: Variant) -> Int {
    weight = if @setting.quoted is none { 3 } else { 1 }
    weight * of_interval(opening.first_pitch() - heard)
  }

  // A step is the smoothest join, and the same shape a little higher or lower makes a sequence.
  fn of_join(self, before: Variant, after: Variant) -> Int {
    is_sequence = before.recipe.shape == after.recipe.shape
      and (before.recipe.shift - after.recipe.shift).abs() is 1 | 2
    of_interval(after.first_pitch() - before.last_note().pitch) + if is_sequence { 0 } else { 10 }
  }
}

table of_interval(semitones: Int) -> Int {
  0      => 16
  -2..=2 => 0
  else   => 4 * semitones.abs()
}

// What the busiest variant earns for each beat at level 100, in two parts. One grows in step with
// the level and the other with its square, so that the calm earns little: 4 and 2 at level 20.
const linear_credit = 20
const square_credit = 50

// Every note earns a credit that grows with the intensity, whichever shape or ornament has it. That
// has to outweigh the level's other effects, such as on the register, or they'd thin some motifs
// out.
fn Taste.credit_for_notes(self, figure: Figure) -> Int {
  // The level is a percentage. Everything is divided at the end, so that it's only rounded once.
  percent = @level(figure)
  rate = linear_credit * percent * 100 + square_credit * percent * percent

  // Notes are measured by how long the busiest variant would take to play as many, so that the
  // credit has the same size whatever the motif.
  busy_ticks = figure.variant.notes.size * @note_spacing
  rate * busy_ticks / (100 * 100 * beat)
}

// Fragments press forward, so they suit the second half of a phrase. They suit high intensity too,
// unless they're thinner than the motif.
fn Taste.of_shape(self, figure: Figure) -> Int {
  shape = Subject.shape(figure.variant.recipe.shape)
  fancy = draw(@mood_seed, shape, 16) + draw(@whim_seeds[figure.start], shape, 28)
  if not @is_fragment(figure) { return fancy }

  is_thin = figure.variant.notes.size * @material.motif_beats < @material.motif_size * figure.beats
  urge = if is_thin { 0 } else { @level(figure) / 6 }
  fancy + 20 - urge - if 2 * figure.start >= @beats { 6 } else { 0 }
}

// An ornament is out of place below its level. Above that, only the notes that it adds count, since
// which one adds the most depends on the motif.
fn Taste.of_ornament(self, figure: Figure) -> Int {
  ornament = figure.variant.recipe.ornament
  whim = draw(@whim_seeds[figure.start], :ornament(ornament), 10)
  whim + max(level_for(ornament) - @level(figure), 0) / 3
}

// Being plain is never out of place, but only the differences between these costs matter. Below its
// level, a plain figure's cost rises as fast as the others', so its lead stops growing. That keeps
// the levels from 0 to 20 about as calm as each other.
table level_for(ornament: Ornament) -> Level {
  :plain   => 20
  :passing => 55
  :mordent => 65
  :running => 95
}

fn Taste.of_register(self, figure: Figure) -> Int {
  notes = figure.variant.notes
  3 * (notes.sum(note => Int(note.pitch)) - @aims[figure.middle()] * notes.size).abs() / notes.size
}

// What a mood or a whim is about.
type Subject = shape(Shape) | ornament(Ornament)

// Each subject has its own stream of a seed's random numbers, so that their draws are unrelated.
// Ornaments count down from -1, and shapes up from 0. A shape is the motif's head or its tail, so
// no two that are the same way up have the same sum of ends.
fn Subject.stream(self) -> Int {
  match self {
    :ornament(ornament) => -1 - Int(ornament)
    :shape(shape) => 2 * (shape.first + shape.last) + if shape.is_flipped { 1 } else { 0 }
  }
}

// Returns a random number below the limit, which is always the same for one seed and subject.
fn draw(seed: u64, subject: Subject, limit: Int) -> Int {
  var rng = random.stream(seed, subject.stream())
  rng.below(limit)
}

// The first phrase should open with the motif just as it was given, and a quotation as its source
// does.
fn Taste.misses_opening(self, figure: Figure) -> Bool {
  if figure.start > 0 { return false }
  if @setting.quoted is some(quoted) { return not quoted.has_shape_of(figure) }

  recipe = figure.variant.recipe
  is_as_given = not (@is_fragment(figure) or recipe.shape.is_flipped)
    and recipe.shift == 0
    and recipe.ornament is :plain
  @setting.phrase == 0 and not is_as_given
}

// A fresh phrase should state the whole idea before breaking it up, often upside down for contrast.
fn Taste.of_opening(self, figure: Figure) -> Int {
  if figure.start > 0 or @setting.quoted is not none { return 0 }

  60 * @material.notes_dropped(figure.variant)
    + if figure.variant.recipe.shape.is_flipped == @opens_flipped { 0 } else { 100 }
}

// A quotation should have its source's shapes, if it can at the same pitch.
fn Taste.of_straying(self, figure: Figure) -> Int {
  quoted = @setting.to_follow(figure) else return 0
  if not quoted.has_shape_of(figure) { return 400 + 80 * figure.beats }
  if quoted.recipes[figure.start].shift == figure.variant.recipe.shift {
    0
  } else {
    20 * figure.beats
  }
}

// A regrown phrase should differ by more than a note or two.
fn Taste.of_staleness(self, figure: Figure) -> Int {
  if figure.is_heard_in(@setting.unlike) { 25 } else { 0 }
}

// A figure shouldn't straddle a bar line, or have its rhythm changed to reach the next beat.
fn Taste.of_meter(self, figure: Figure) -> Int {
  is_padded = figure.end() < @beats and figure.last_note_ticks() != figure.variant.last_note().ticks
  @of_straddling(figure) + if is_padded { 15 } else { 0 }
}

// Without a harmony, the motif's length serves as the length of a bar.
fn Taste.of_straddling(self, figure: Figure) -> Int {
  if @setting.backing is some(backing) {
    return 50 * backing.bar_lines_between(figure.start, figure.end()) / backing.hearings
  }

  into_bar = figure.start % @material.motif_beats
  if into_bar > 0 and into_bar + figure.beats > @material.motif_beats { 50 } else { 0 }
}

// Between the strong beats, a note outside the chord is most noticed if it's long, or in the middle
// of a bar. Taking the mean of the hearings keeps a phrase's repeats from outweighing all else.
fn Taste.of_clashes(self, figure: Figure) -> Int {
  backing = @setting.backing else return 0
  var cost = 0
  for i in 0..figure.variant.notes.size {
    clashes = figure.clashes(i, backing)
    cost += (45 * clashes.middle + 15 * clashes.other)
      * if figure.ticks_of(i) > beat { 2 } else { 1 }
  }

  cost / backing.hearings
}

// The last note should be long enough to sound like an ending, and not so long that the tune
// stalls.
fn Taste.of_close(self, figure: Figure) -> Int {
  if figure.end() < @beats { return 0 }

  shortest = if @beats >= 6 { 2 * beat } else { beat }
  longest = max(shortest, figure.variant.last_note().ticks)
  held = figure.last_note_ticks()
  (80 * max(shortest - held, 0) + 50 * max(held - longest, 0)) / beat
}

fn Taste.level(self, figure: Figure) -> Level { @setting.levels[figure.middle()] }
fn Taste.is_fragment(self, figure: Figure) -> Bool { @material.notes_dropped(figure.variant) > 0 }
