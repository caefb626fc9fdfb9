// Derives a motif's variants, and rejects those that break the limits.

import ./beats { Ticks, beat }
import ./ornaments { Ornament, Sketched }
import ./scale { Pitch, Scale }

// A note of a motif.
pub data Tone { pitch: Pitch, ticks: Ticks }

// The lowest and the highest pitch allowed, and the most semitones from one note to the next.
pub data Limits { low: Pitch, high: Pitch, max_leap: Size }

pub fn Limits.allows_pitch(self, pitch: Pitch) -> Bool { @low <= pitch <= @high }
pub fn Limits.allows_leap(self, from: Pitch, to: Pitch) -> Bool { (to - from).abs() <= @max_leap }

// Which of the motif's notes a variant keeps, from `first` to `last` inclusive, and whether they're
// turned upside down around the motif's first note.
pub data Shape { first: Size, last: Size, is_flipped: Bool }

// How a variant is made from the motif. The shape is decorated, and then shifted by steps of the
// scale.
pub data Recipe { shape: Shape, shift: Int, ornament: Ornament = :plain }

// A note of a variant. Its start is in ticks from the variant's own.
pub data VariantNote { start: Int, ticks: Int, pitch: Pitch, motif_note: Size, detour: Int }

pub data Variant { recipe: Recipe, notes: List<VariantNote> } where notes.size >= 1

pub fn Variant.first_pitch(self) -> Pitch { @notes[0].pitch }
pub fn Variant.last_note(self) -> VariantNote { @notes[@notes.size - 1] }

// The beats that it takes up in a phrase, where its last note is held until the next beat.
pub fn Variant.beats(self) -> Int { (@last_note().start + @last_note().ticks).ceil_div(beat) }

// All that phrases are built from. The motif's length is rounded up to whole beats.
pub data Material { motif_size: Size, motif_beats: Int, limits: Limits, variants: List<Variant> }

pub fn Material.new(motif: [Tone], scale: Scale, limits: Limits) -> Material {
  require motif.size >= 1
  claim every variant in result.variants { is_derived(variant, motif, scale) }

  motif_beats = motif.sum(tone => tone.ticks).ceil_div(beat)
  Material { motif_size: motif.size, motif_beats, limits, variants: derive(motif, scale, limits) }
}

// The number of the motif's notes that the variant leaves out.
pub fn Material.notes_dropped(self, variant: Variant) -> Int {
  @motif_size - (variant.recipe.shape.last - variant.recipe.shape.first + 1)
}

// Returns every variant that keeps within the limits. The motif has to be in the scale.
fn derive(motif: [Tone], scale: Scale, limits: Limits) -> List<Variant> {
  require motif.size >= 1
  claim every variant in result { is_derived(variant, motif, scale) }

  var variants = List<Variant>()
  for shape in shapes(motif.size) {
    plain = sketch_of(motif, scale, shape)
    for ornament in Ornament.all {
      sketch = ornaments.decorated(plain, ornament) else continue
      for opening_degree in 0..scale.degree_count() {
        recipe = Recipe { shape, ornament, shift: opening_degree - sketch[0].degree }
        notes = shifted(sketch, scale, recipe.shift) else continue
        if is_within(notes, limits) { variants.push(Variant { recipe, notes }) }
      }
    }
  }

  variants
}

// The whole motif, and each of its heads and tails, either way up.
fn shapes(motif_size: Int) -> List<Shape> {
  var found = List<Shape>()
  for is_flipped in [false, true] {
    for last in reverse 0..motif_size { found.push(Shape { first: 0, last, is_flipped }) }
    for first in 1..motif_size {
      found.push(Shape { first, last: motif_size - 1, is_flipped })
    }
  }

  found
}

fn sketch_of(motif: [Tone], scale: Scale, shape: Shape) -> List<Sketched> {
  claim every note in result {
    note.detour == 0 and has_degree(motif, scale, shape, note.motif_note, note.degree)
  }

  axis = degree_in(scale, motif[0])
  var sketch = List<Sketched>()
  for motif_note in shape.first..=shape.last {
    upright = degree_in(scale, motif[motif_note])
    degree = if shape.is_flipped { 2 * axis - upright } else { upright }
    sketch.push(Sketched { degree, ticks: motif[motif_note].ticks, motif_note })
  }

  sketch
}

fn degree_in(scale: Scale, tone: Tone) -> Int {
  scale.degree_of(tone.pitch) else panic("the motif was checked against the scale")
}

// Returns none if a note would fall off either end of the scale.
fn shifted(sketch: [Sketched], scale: Scale, shift: Int) -> List<VariantNote>? {
  claim if result is some(notes) {
    notes.size == sketch.size and every i, note in notes {
      note.motif_note == sketch[i].motif_note
        and note.detour == sketch[i].detour
        and scale.degree_of(note.pitch) is some(degree)
        and degree == sketch[i].degree + note.detour + shift
    }
  }

  var notes = List<VariantNote>(), start = 0
  for note in sketch {
    Sketched { degree, ticks, motif_note, detour } = note
    pitch = try scale.pitch_at(degree + detour + shift)
    notes.push(VariantNote { start, ticks, pitch, motif_note, detour })
    start += ticks
  }

  notes
}

fn is_within(notes: [VariantNote], limits: Limits) -> Bool {
  notes.all(note => limits.allows_pitch(note.pitch))
    and every i in 1..notes.size { limits.allows_leap(notes[i - 1].pitch, notes[i].pitch) }
}

// The claims are written in terms of these definitions, which are never compiled.

pub spec fn is_derived(variant: Variant, motif: [Tone], scale: Scale) -> Bool {
  every note in variant.notes {
    gives_pitch(motif, scale, variant.recipe, note.motif_note, note.detour, note.pitch)
  }
}

// Whether following the recipe from the motif's note, and then moving by the detour, gives this
// pitch. Only an ornament makes a detour.
pub spec fn gives_pitch(
  motif: [Tone],
  scale: Scale,
  recipe: Recipe,
  motif_note: Int,
  detour: Int,
  pitch: Pitch,
) -> Bool {
  (recipe.ornament is not :plain or detour == 0)
    and scale.degree_of(pitch) is some(degree)
    and has_degree(motif, scale, recipe.shape, motif_note, degree - detour - recipe.shift)
}

// Whether the shape keeps this note of the motif, and puts it on this degree.
spec fn has_degree(
  motif: [Tone],
  scale: Scale,
  shape: Shape,
  motif_note: Int,
  degree: Int,
) -> Bool {
  shape.first <= motif_note <= shape.last
    and motif_note < motif.size
    and scale.degree_of(motif[0].pitch) is some(axis)
    and scale.degree_of(motif[motif_note].pitch) is some(given)
    and degree - axis == if shape.is_flipped { axis - given } else { given - axis }
}
