// Briefs for the tests to grow.

import motifs {
  Beats, Brief, Chord, Harmony, Level, Limits, Melody, Part, Pitch, Scale, Tone, fresh, quote,
  repeat,
}
import ./model { Sound, outline_of }

pub fn tones(motif: Sound) -> List<Tone> { motif.map(((pitch, ticks)) => Tone { pitch, ticks }) }

// README.md's motif.
pub const rising_motif: Sound = [(60, 240), (62, 240), (64, 480), (67, 960)]

// Chords that last for a bar of four.
pub const c = Chord.major(60, 4)
pub const d = Chord.major(62, 4)
pub const dm = Chord.minor(62, 4)
pub const e = Chord.major(64, 4)
pub const em = Chord.minor(64, 4)
pub const f = Chord.major(65, 4)
pub const fm = Chord.minor(65, 4)
pub const g = Chord.major(67, 4)
pub const am = Chord.minor(69, 4)

// C, D, E, G and E, over four beats.
pub fn with_plan(plan: [Part]) -> Brief {
  with_motif([(60, 240), (62, 240), (64, 480), (67, 480), (64, 480)], plan)
}

// In C major, with two octaves to move in.
pub fn with_motif(motif: Sound, plan: [Part]) -> Brief {
  Brief {
    motif: tones(motif),
    scale: Scale.major(60),
    limits: Limits { low: 55, high: 79, max_leap: 7 },
    plan,
  }
}

// The rising motif, over these chords.
pub fn over(chords: [Chord], plan: [Part], beats_per_bar: Beats = 4) -> Brief {
  Brief { ..with_motif(rising_motif, plan), harmony: Harmony { beats_per_bar, chords } }
}

pub fn song() -> Brief {
  with_plan([fresh(8, 67), repeat(0), fresh(16, 62), quote(0, 8, 60)])
}

// Phrases 2 and 3 come from phrase 1, phrases 5 and 6 from 3, and phrase 4 from 0.
pub fn family() -> Melody {
  plan = [
    fresh(8, 62),
    fresh(8, 67),
    repeat(1),
    quote(1, 8, 64),
    quote(0, 8, 60),
    repeat(3),
    quote(5, 8, 60),
  ]
  Melody.grow(with_plan(plan), 1)
}

// Returns the scale's pitches from `low` to `high` inclusive, as far as MIDI has them.
fn pitches_in(scale: Scale, low: Int, high: Int) -> List<Pitch> {
  List
    .filled_by(128, pitch => Pitch(pitch))
    .filter(pitch => low <= pitch <= high and scale.has(pitch))
}

// Returns the scale's next pitch above a phrase's ending, going round to the bottom of the range.
pub fn another_ending(brief: Brief, phrase: Int) -> Pitch {
  allowed = pitches_in(brief.scale, brief.limits.low, brief.limits.high)
  allowed[allowed.count(pitch => pitch <= outline_of(brief, phrase).ending) % allowed.size]
}

// A motif that leaps too far is refused, so this draws each such note in, to the nearest of the
// scale's that's allowed.
fn with_leaps_drawn_in(take brief: Brief) -> Brief {
  for i in 1..brief.motif.size {
    before = brief.motif[i - 1].pitch
    allowed =
      pitches_in(brief.scale, before - brief.limits.max_leap, before + brief.limits.max_leap)
    brief.motif[i].pitch = allowed.min_by(pitch => (pitch - brief.motif[i].pitch).abs())
      else panic("the note before is allowed")
  }

  brief
}

// A phrase and its quotation, with so little room that each often has only a few ways to be filled,
// or one, or none. Drawn briefs seldom come that close.
pub fn cramped_briefs() -> List<Brief> {
  motifs: List<Sound> = [
    [(60, 960)],
    [(60, 480), (62, 480)],
    [(60, 160), (60, 320), (60, 480)],
    [(64, 160), (60, 800)],
    [(60, 160), (62, 160), (62, 160)],
    [(62, 720), (60, 240), (64, 1440)],
  ]
  var briefs = List<Brief>()
  for motif in motifs {
    for (high, max_leap) in [(60, 0), (60, 4), (62, 0), (62, 2), (64, 2), (65, 4)] {
      for beats in 1..=6 {
        for (ending, quotation_beats) in [(60, 7 - beats), (high, beats), (60, beats + 2)] {
          briefs.push(with_leaps_drawn_in(Brief {
            motif: tones(motif),
            scale: Scale.major(60),
            limits: Limits { low: 60, high, max_leap },
            plan: [fresh(beats, ending), quote(0, quotation_beats, high)],
          }))
        }
      }
    }
  }

  briefs
}

pub fn cramped_briefs_over_chords() -> List<Brief> {
  c_and_d = Chord { root: 60, semitones: [0, 2], beats: 1 }
  cramped_briefs_over([
    Harmony { beats_per_bar: 4, chords: [c] },
    Harmony { beats_per_bar: 3, chords: [Chord.major(60, 2), Chord.major(67, 3)] },
    Harmony { beats_per_bar: 2, chords: [Chord.minor(69, 3), c_and_d, Chord.minor(62, 2)] },
    Harmony { beats_per_bar: 1, chords: [c_and_d] },
    Harmony { beats_per_bar: 5, chords: [c_and_d, Chord.major(65, 6)] },
    Harmony { beats_per_bar: 4, chords: [Chord.minor(62, 1), Chord.major(60, 7)] },
    Harmony { beats_per_bar: 3, chords: [Chord { ..c_and_d, beats: 2 }, Chord.major(60, 2)] },
  ])
}

// These chords make wrong thirds of C, D, E and F.
pub fn cramped_briefs_over_borrowed_chords() -> List<Brief> {
  a_major = Chord { root: 57, semitones: [0, 4, 7, 17], beats: 3 }
  b_major = Chord { root: 59, semitones: [0, 1, 4, 5], beats: 5 }
  cramped_briefs_over([
    Harmony { beats_per_bar: 4, chords: [Chord.minor(60, 4)] },
    Harmony { beats_per_bar: 5, chords: [Chord.major(60, 2), a_major] },
    Harmony { beats_per_bar: 5, chords: [b_major] },
    Harmony { beats_per_bar: 8, chords: [Chord.minor(60, 3), Chord.major(62, 5)] },
    Harmony { beats_per_bar: 3, chords: [b_major, Chord.minor(60, 1), a_major] },
  ])
}

// Each cramped brief over a harmony. Every other one has a repeat, which falls elsewhere in it.
fn cramped_briefs_over(harmonies: [Harmony]) -> List<Brief> {
  var briefs = cramped_briefs()
  for i, edit brief in briefs {
    brief.harmony = harmonies[i % harmonies.size]
    if i % 2 == 1 { brief.plan.push(repeat(i / 2 % 2)) }
  }

  briefs
}

// The makings of a brief that passes its check, though its limits may be impossible to meet.
type Small = Int where 0 <= it <= 7
type Length = sixteenth | triplet | eighth | dotted | quarter | half | unquantized
type Kind = fresh | quote | repeat
data PartDraft { kind: Kind, beats: Small, ending: Small, source: Small }

pub type Draft {
  first_tone: (Small, Length),
  tones: List<(Small, Length)> where it.size <= 5,
  is_pentatonic: Bool,
  room: Small,
  tightness: Small,
  intensity: List<Level> where it.size >= 1,
  parts: List<PartDraft> where it.size <= 7,
}

table ticks_of(length: Length) -> Int {
  :sixteenth   => 120
  :triplet     => 160
  :eighth      => 240
  :dotted      => 720
  :quarter     => 480
  :half        => 960
  :unquantized => 313
}

pub fn Draft.brief(self) -> Brief {
  pitches: [Pitch; 8] = if @is_pentatonic {
    [62, 64, 66, 69, 71, 74, 76, 78]
  } else {
    [57, 59, 60, 62, 64, 65, 67, 69]
  }

  var plan: List<Part> = [fresh(8, pitches[2])]
  for part in @parts {
    source = part.source % plan.size
    beats = 2 * part.beats + 1 + part.source % 2
    plan.push(match part.kind {
      :fresh => fresh(beats, pitches[part.ending])
      :quote => quote(source, beats, pitches[part.ending])
      :repeat => repeat(source)
    })
  }

  with_leaps_drawn_in(Brief {
    motif: ([@first_tone].list() + @tones).map(((degree, length)) => Tone {
      pitch: pitches[degree],
      ticks: ticks_of(length),
    }),
    scale: if @is_pentatonic { Scale.pentatonic(62) } else { Scale.minor(57) },
    limits: Limits { low: pitches[0] - @room, high: pitches[7] + @room, max_leap: 9 - @tightness },
    plan,
    intensity: @intensity,
  })
}

// The makings of a brief that a Draft never gives: any scale, any rhythm, and a narrow range
// anywhere among MIDI's notes, which the motif may be far from.
type OddTicks = Int where 1 <= it <= 1500
type Semitones = Int where 0 <= it <= 12

pub type OddDraft {
  low: Pitch,
  span: Semitones,
  max_leap: Semitones,
  steps: List<Semitones> where it.size <= 7,
  is_far: Bool,
  tones: List<(Small, OddTicks)> where 1 <= it.size <= 4,
  intensity: List<Level> where it.size >= 1,
  parts: List<PartDraft> where 1 <= it.size <= 4,
}

pub fn OddDraft.brief(self) -> Brief {
  scale = Scale.new(@low, @steps.map(step => Int(step)) + [0])
  limits = Limits { low: @low, high: min(@low + @span, 127), max_leap: @max_leap }
  endings = pitches_in(scale, limits.low, limits.high)
  pitches = pitches_in(scale, if @is_far { @low / 2 } else { @low }, 127)

  var plan = List<Part>()
  for part in @parts {
    ending = endings[part.ending % endings.size]
    plan.push(match part.kind {
      :quote if plan.size > 0 => quote(part.source % plan.size, part.beats + 1, ending)
      :repeat if plan.size > 0 => repeat(part.source % plan.size)
      :fresh | :quote | :repeat => fresh(part.beats + 1, ending)
    })
  }

  motif = @tones.map(((degree, ticks)) => Tone { pitch: pitches[degree % pitches.size], ticks })
  with_leaps_drawn_in(Brief { motif, scale, limits, plan, intensity: @intensity })
}

// The makings of either kind of brief, over any bars and chords that pass its check.
type AnyDraft = plain(Draft) | odd(OddDraft)

type ChordDraft {
  beats: Small,
  root: Pitch,
  rung: Small,
  others: List<Semitones> where it.size <= 9,
}

pub type ChordedDraft { draft: AnyDraft, bar: Small, chords: List<ChordDraft> where it.size <= 4 }

pub fn ChordedDraft.brief(self) -> Brief {
  brief = match @draft {
    :plain(draft) => draft.brief()
    :odd(draft) => draft.brief()
  }

  // Each chord has one of the scale's notes, and any others.
  octave = pitches_in(brief.scale, 0, 11)
  chords = @chords.map(chord => Chord {
    root: chord.root,
    semitones: chord.others.map(above => Int(above))
      + [octave[chord.rung % octave.size] - chord.root],
    beats: chord.beats + 1,
  })

  Brief { ..brief, harmony: Harmony { beats_per_bar: @bar + 1, chords } }
}

// The makings of a brief over major and minor chords on any of the scale's notes, as a song borrows
// them from other keys. Many have a wrong third.
data TriadDraft { beats: Small, rung: Small, is_minor: Bool }

pub type BorrowedDraft {
  draft: Draft,
  bar: Small,
  triads: List<TriadDraft> where 1 <= it.size <= 4,
}

pub fn BorrowedDraft.brief(self) -> Brief {
  brief = @draft.brief()

  // These roots are so high that some of the thirds above them aren't MIDI's notes.
  roots = pitches_in(brief.scale, 116, 127)
  chords = @triads.map(triad => Chord {
    root: roots[triad.rung % roots.size],
    semitones: [0, if triad.is_minor { 3 } else { 4 }, 7],
    beats: triad.beats + 2,
  })

  Brief { ..brief, harmony: Harmony { beats_per_bar: @bar + 3, chords } }
}
