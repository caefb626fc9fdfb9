# motifs

A Stet package that grows a melody from a few notes. You bring a motif, a scale, a plan of phrases
and a curve of intensity. It shifts, flips, shortens and decorates the motif, chooses variants that
join smoothly and end on the notes that you asked for, and returns timed notes that know where they
came from. Give it your bars and chords too, and it fits the melody to them. You can then regrow one
phrase or change its ending, along with everything that repeats or quotes it.

## Using it
Add it with `stet add PATH_TO_THIS_FOLDER music/motifs`. Then:

```stet
import music/motifs { Brief, Chord, Harmony, Limits, Melody, Scale, Tone, beat, fresh, quote, repeat }

fn main() {
  brief = Brief {
    motif: [
      Tone { pitch: 60, ticks: beat / 2 },
      Tone { pitch: 62, ticks: beat / 2 },
      Tone { pitch: 64, ticks: beat },
      Tone { pitch: 67, ticks: 2 * beat },
    ],
    scale: Scale.major(60),
    limits: Limits { low: 55, high: 79, max_leap: 7 },
    plan: [
      fresh(beats: 16, ending: 62),
      quote(0, beats: 16, ending: 60),
      fresh(beats: 16, ending: 67),
      repeat(1),
    ],
    intensity: [10, 40, 90, 20],
    harmony: Harmony {
      beats_per_bar: 4,
      chords: [
        Chord.major(48, beats: 8),
        Chord.minor(57, beats: 4),
        Chord.major(55, beats: 4),
        Chord.major(53, beats: 8),
        Chord.major(55, beats: 4),
        Chord.major(48, beats: 4),
      ],
    },
  }

  var melody = Melody.grow(brief, seed: 1)
  melody.lock(2)
  Console.print("regrew {melody.regrow(0, seed: 2)}")  // regrew [0, 1, 3]
  Console.print("changed {melody.change_ending(3, ending: 64, seed: 3)}")  // changed [1, 3]
  for note in melody.notes() {
    Console.print("{note.start} {note.ticks} {note.pitch} {note.velocity}")
  }

  for chord in melody.chords() {
    Console.print("{chord.start} {chord.ticks} {chord.semitones.map(above => chord.root + above)}")
  }
}
```

Pitches are MIDI note numbers, so middle C is 60. Times are in ticks, and a `beat` has 480. Phrases,
chords and the motif's notes are numbered from 0.

| In a brief | What it is |
|-|-|
| `motif` | The notes to grow from, which have to be in the scale. A leap among them that's larger than `max_leap` is refused as `motif_leap_too_large`, with the first note that's reached by one. |
| `scale` | `Scale.major`, `minor` or `pentatonic` on a tonic, or any other, as in `Scale.new(62, [0, 2, 3, 5, 7, 9, 10])`. |
| `limits` | The lowest and highest pitch, and the most semitones from one note to the next. |
| `plan` | `fresh` grows a phrase from the motif. `quote` starts out as an earlier phrase did, and finds its own way to its ending. `repeat` is identical to an earlier phrase. |
| `intensity` | Levels from 0 to 100, spread evenly over the melody. Higher ones make it higher, louder and, on average over seeds, busier, until the motif can get no busier. If it's left out, it's a steady 40. |
| `harmony` | The beats in a bar, and any chords, which go round until the melody ends. A chord is `Chord.major(root, beats)`, `Chord.minor(root, beats)` or any other, as in `Chord { root: 55, semitones: [0, 4, 7, 10], beats: 2 }`. Whenever a bar or a chord starts, the note that's sounding is one of the chord's. It may be left out. |

| Call | What it does |
|-|-|
| `Melody.grow(brief, seed)` | Returns a melody, or fails with a `BriefError` that names the mistake or the phrase that nothing fits. |
| `melody.notes()` | Returns every note, timed from the start of the melody. |
| `melody.chords()` | Returns the chords as they're heard, each with its `start` and `ticks`, its `root`, and its notes as `semitones` above that. |
| `melody.phrases[i]` | Has one phrase's notes, timed from that phrase's start. |
| `melody.regrow(i, seed)` | Makes phrase `i` sound different, grows its repeats and quotations again, and returns the numbers of all those phrases. It fails with an `EditError` if the phrase is locked or nothing else fits. |
| `melody.change_ending(i, ending, seed)` | Grows phrase `i` again to end on another pitch, which `melody.brief` has from then on. It grows the same phrases as `regrow` and returns their numbers, or an empty list if the phrase already ends there. Quotations keep their own endings. It fails with an `EditError` if the phrase is locked, the pitch is outside the scale or the range, a phrase that stays starts too far from it, or nothing fits. |
| `melody.lock(i)`, `unlock(i)` | Keeps a phrase as it is, or lets it change again. |

A repeated phrase has to fit the chords at every place where it's heard. So if `nothing_fits` names a
phrase that seems to have room, see whether its repeat falls on other chords.

A chord from another key may have a *wrong third*. E major has G sharp, which C major doesn't, so
its wrong third is G, in every octave. That goes for any chord that has just one of the notes 3 and
4 semitones above its root, if that one is outside the scale: the other is its wrong third. A phrase
never sounds it during the chord, struck, held or in passing, wherever the phrase is heard, so long
as there's a way that keeps the other rules. The rules for openings come first, and so does a
regrowth's sounding different. A wrong third never causes a refusal. Other clashes, as with an
altered root or seventh, aren't covered.

A new ending has to be within `max_leap` of the next phrase's first note, wherever it's heard, and
`change_ending` leaves that phrase alone unless it's in the list. If it starts too far away, you get
`next_too_far(i, next)`, with the number that you gave and that of the first phrase in the way. Then
you can:
- Choose an ending within `max_leap` of `melody.phrases[next][0].pitch`.
- Put the ending in a copy of `melody.brief`, and call `Melody.grow`. That fits every phrase to it
  if there's a way, but it's a new melody, which has none of your regrowths or locks.
- Unlock the phrase in the way, if only a lock keeps it out of the list, as with a locked quotation.

Regrowing the phrase in the way only helps by luck. A regrowth doesn't know which ending you want,
so it still joins onto the present one, and prefers to start a step from that.

A note's `ancestry` gives the motif's note that it comes from, the recipe of its variant (which
notes were kept, the flip, the ornament and the shift), the phrase that it was grown in, and the
phrase that it was quoted from, if any. NOTES.md has the finer rules.

demo/main.stet draws a tune as a piano roll, with its chords and each variant's recipe. Build it
with `stet build demo/main.stet -o tmp/demo`, and run `tmp/demo`, or `tmp/demo 7` for another seed.

With a five-note motif and a range of two octaves, a 16-beat phrase takes about a millisecond. Longer
motifs and wider limits take more: with all 128 pitches and no limit on leaps, it's a third of a
second. Time and memory grow with the square of the motif's length, so keep it short: 100 notes take
a tenth of a second, but 1,000 take ten seconds and 7 GB. A harmony adds little to the time.

## How sure it is
**Checked at run time,** each time a melody is grown, regrown or given a new ending:
- Every phrase fills its beats exactly, and ends on its note, which lasts at least a sixteenth.
- Every note is in the scale and the range, and no leap is too large, even between two phrases.
- No other note is shorter than a sixteenth, unless the motif's note that it comes from is. Then
  it's at least as long as that.
- The note that's sounding as a bar or a chord starts belongs to the chord. Only that very tick
  counts, so a note that's struck one tick later may clash.

It's proved that the check accepts just the melodies that keep those rules, and that no melody skips
it. That the search for notes keeps them isn't proved, so a bug there would be a panic.

**Proved,** for every call that returns. A repeat's *original* is the grown phrase that it copies.
- `Scale.new` gives just the listed notes, in every octave.
- A brief with a mistake that `BriefError` lists is refused, and the mistake that's named is real.
  Any other brief can only be refused as `nothing_fits`.
- `notes()` has just the phrases' notes, in order, with each phrase starting when the plan says.
  What you play therefore keeps the rules above, with no gap or overlap, in repeats too.
- `chords()` has just the harmony's chords, if any, round and round with no gap until the melody
  ends. They're the chords that the check used.
- A repeat is always identical to its original.
- Every note has the pitch that its ancestry gives: that of a motif's note, flipped and shifted as
  its recipe says. Only an ornament can move it from there, by the steps in its `detour`.
- A regrowth lists just the phrase that you asked for, its original, and all that repeat or quote
  those, directly or through others. It stops at a phrase that's locked, or has to stay identical to
  one that is. A change of ending lists the same phrases.
- Neither of those two calls changes a lock, a locked phrase or any phrase that isn't in its list. A
  refusal changes nothing, not even the brief, and names the phrase that you gave.
- Both calls are refused as `no_such_phrase` just when there's none, and as `locked` just when the
  phrase, its original or a repeat of that is locked. After those, a new ending is refused if it's
  outside the scale, and then if it's outside the range. Next, it's refused as `next_too_far` just
  when a phrase that would stay comes right after it and starts too far away, and the first of those
  is named. The only other refusals are `no_alternative` for a regrowth and `nothing_fits` for a new
  ending.
- After a change of ending, the phrase, its original and all repeats of that end on the new note, and
  every other phrase ends as it did. The brief has that ending and is otherwise as it was. A regrowth
  never changes the brief, so the ending lasts.
- Asking for the ending that a phrase already has changes nothing. The list is then empty, unless
  it's refused as `locked`.
- Locking or unlocking a phrase changes that lock and nothing else.

The proofs leave these out, so they're only tested: that there's really no way when you get
`nothing_fits` or `no_alternative`, that the listed phrases are really grown again, that the notes
keep the motif's order and rhythm, how far an ornament strays, and the rest of a note's ancestry.

The compiler also makes sure that growing, regrowing and changing an ending use no clock, file or
outside randomness.

**Tested against a plain model** (tests/model.tests), on generated briefs and on some 600 cramped
ones, with and without a harmony:
- `nothing_fits` and `no_alternative` are given just when there's no way, and a regrown phrase
  sounds different.
- A new ending is refused as `nothing_fits` just when no earlier refusal applies, and a phrase that
  it reaches has no way to be filled.
- The melody opens with the motif, and a quotation as its source does, whenever there's a way,
  including after a regrowth or a change of ending.
- After that, a phrase plays wrong thirds for no longer than it has to, and so not at all if there's
  a way.
- A note names a phrase that it was quoted from just when it follows that phrase.
- Each variant is played with its own pitches and rhythm, and no last note is held for too long.
- Each note is as loud as the curve says, and the right notes are accented.

**Tested on samples:** that the rest of a note's ancestry is true, that a quotation follows its
source beyond the opening, that joins are smooth within a phrase and between two, that a higher
intensity is higher and busier, and on average never over 3% thinner for some 50 motifs, that
variants prefer to keep within the bars and weak beats prefer the chord's notes, that the named
scales and triads have the right notes, and that a seed repeats its melody while other seeds give
others. Whether it sounds good isn't tested.
