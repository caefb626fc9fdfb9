# motifs

This is a Stet package that grows a melody from a *motif*, which is a short idea of a few notes.
It's meant for background music, which holds together better when it keeps returning to one idea.

You give it a motif, a scale, a plan of phrases and a curve of intensity. It shifts, flips, shortens
and decorates the motif, and chooses the variants that join smoothly and end on the notes that you
asked for. You get back timed notes, which your program can play or save. It makes no sound itself.

## Growing a melody
Make a project with `stet new tune tool empty`. Inside it, add this package with
`stet add PATH_TO_THIS_FOLDER music/motifs`. Then put this in src/main.stet, and run it with
`stet run`.

```stet
import music/motifs { Brief, Limits, Melody, Scale, Tone, beat, fresh, quote, repeat }

fn main() {
  brief = Brief {
    motif: [
      Tone { pitch: 60, ticks: beat / 2 },
      Tone { pitch: 62, ticks: beat / 2 },
      Tone { pitch: 64, ticks: beat },
      Tone { pitch: 67, ticks: 2 * beat },
    ],
    scale: Scale.major(60),
    limits: Limits { low: 55, high: 79, max_leap: 7 },
    plan: [
      fresh(beats: 16, ending: 62),
      repeat(0),
      fresh(beats: 16, ending: 67),
      quote(0, beats: 16, ending: 60),
    ],
    // This is calm through the repeat, swells in the third phrase and fades in the last.
    intensity: [20, 20, 20, 80, 20],
  }

  melody = Melody.grow(brief, seed: 1)
  for note in melody.notes() {
    Console.print("at {note.start}: pitch {note.pitch} for {note.ticks}, velocity {note.velocity}")
  }
}
```

It prints a line for each note, and begins with the motif:

```text
at 0: pitch 60 for 240, velocity 65
at 240: pitch 62 for 240, velocity 57
at 480: pitch 64 for 480, velocity 57
at 960: pitch 67 for 960, velocity 57
```

Pitches are MIDI note numbers, so middle C is 60, and velocity is MIDI's measure of loudness. Times
are in ticks, and a `beat` has 480. Phrases, chords and the motif's notes are numbered from 0.

A *brief* says what you want:
- `motif` has the notes to grow from. They have to be in the scale. If one is reached by a leap
  that's larger than `max_leap`, you get `motif_leap_too_large`, with the first such note.
- `scale` is `Scale.major`, `Scale.minor` or `Scale.pentatonic` on a tonic. You can make any other,
  as in `Scale.new(62, [0, 2, 3, 5, 7, 9, 10])`.
- `limits` gives the lowest and the highest pitch, and the most semitones from one note to the next.
- `plan` lists the phrases. A `fresh` one is grown from the motif. A `quote` starts out as an
  earlier phrase did, and then finds its own way to its ending. A `repeat` is identical to an
  earlier phrase, and the grown phrase that it copies is called its *original*.
- `intensity` has levels from 0 to 100, which are spread evenly from the first beat to the last.
  Higher levels make the melody higher, louder and, on average over seeds, busier, until the motif
  can get no busier. If you leave it out, it's a steady 40.

The same brief and seed always give the same melody, so try other seeds to hear other melodies. If
the brief can't be met, `Melody.grow` fails with a `BriefError` that names the mistake, or the
phrase that nothing fits.

## Adding chords and changing a phrase
This program fits a melody to some chords, and then changes the parts that it doesn't like.

```stet
import music/motifs { Brief, Chord, Harmony, Limits, Melody, Scale, Tone, beat, fresh, quote }

fn main() {
  brief = Brief {
    motif: [Tone { pitch: 60, ticks: beat }, Tone { pitch: 64, ticks: beat }],
    scale: Scale.major(60),
    limits: Limits { low: 55, high: 79, max_leap: 7 },
    plan: [
      fresh(beats: 8, ending: 62),
      quote(0, beats: 8, ending: 67),
      quote(0, beats: 8, ending: 62),
    ],
    harmony: Harmony {
      beats_per_bar: 4,
      chords: [Chord.major(48, beats: 4), Chord.major(55, beats: 4)],
    },
  }

  var melody = Melody.grow(brief, seed: 1)
  melody.lock(1)
  Console.print("regrew {melody.regrow(0, seed: 2)}")
  Console.print("changed {melody.change_ending(2, ending: 67, seed: 3)}")
  for chord in melody.chords() {
    pitches = chord.semitones.map(above => chord.root + above)
    Console.print("at {chord.start}: chord {pitches} for {chord.ticks}")
  }
}
```

Its output begins like this. Phrase 1 quotes phrase 0, but its lock keeps it out of the regrowth.

```text
regrew [0, 2]
changed [2]
at 0: chord [48, 52, 55] for 1920
at 1920: chord [55, 59, 62] for 1920
```

A brief's `harmony` gives the beats in a bar, and any chords, which go round until the melody ends.
Whenever a bar or a chord starts, the note that's sounding is one of the chord's. Besides
`Chord.major` and `Chord.minor`, you can write any chord, as in
`Chord { root: 55, semitones: [0, 4, 7, 10], beats: 2 }`.

| Call | What it does |
|-|-|
| `melody.notes()` | It returns every note, timed from the start of the melody. |
| `melody.phrases[i]` | It has one phrase's notes, timed from that phrase's start. |
| `melody.chords()` | It returns the chords as they're heard, and cuts the last at the melody's end. Without chords, the list is empty. |
| `melody.regrow(i, seed)` | It makes phrase `i` sound different, grows its repeats and quotations again, and returns the numbers of all those phrases. For a repeat, it starts from the original. |
| `melody.change_ending(i, ending, seed)` | It grows phrase `i` again to end on another pitch, which `melody.brief` has from then on. It grows the same phrases as `regrow`, and returns their numbers. Quotations keep their own endings. |
| `melody.lock(i)`, `melody.unlock(i)` | These keep a phrase as it is, and let it change again. |

A regrowth fails with an `EditError` if the phrase is locked or nothing else fits. A change of
ending fails with one if the phrase is locked, the pitch is outside the scale or the range, a phrase
that stays starts too far from it, or nothing fits.

## What may surprise you
- **A repeat keeps the loudness of its first hearing,** whatever the curve does over it. To hear a
  swell or a fade there, use a `quote` instead.
- **A motif's timing isn't rounded.** Every variant starts on a beat, and its last note is held
  until the next one, so one tick too many can hold that note for another beat. Round a motif that
  was played in by hand before you pass it in.
- **A motif outside the range is shifted into it by steps of the scale,** which may change its
  intervals, as from C D E G to B C D F. To keep them, move it by octaves yourself.
- **Each regrowth wants a new seed.** If you keep using the same one, the phrase tends to go back
  and forth between two tunes.
- **Near an intensity of 100, the climax is mostly fragments,** often the same one several times
  running, and the whole motif may not be heard there.

## Finer points
NOTES.md has the rules that aren't given here.

### Repeats over chords
A repeated phrase has to fit the chords at every place where it's heard. So if `nothing_fits` names
a phrase that seems to have room, see whether its repeat falls on other chords.

### Wrong thirds
A chord from another key may have a *wrong third*. E major has G sharp, which C major doesn't, so
its wrong third is G, in every octave. That goes for any chord that has just one of the notes 3 and
4 semitones above its root, if that one is outside the scale: the other is its wrong third. A phrase
never sounds it during the chord, struck, held or in passing, wherever the phrase is heard, so long
as there's a way that keeps the other rules. The rules for openings come first, and so does a
regrowth's sounding different. A wrong third never causes a refusal. Other clashes, as with an
altered root or seventh, aren't covered.

### When the next phrase is in the way
A new ending has to be within `max_leap` of the next phrase's first note, wherever it's heard, and
`change_ending` leaves that phrase alone unless it's in the list. If it starts too far away, you get
`next_too_far(i, next)`, with the number that you gave and that of the first phrase in the way. Then
you can:
- Choose an ending within `max_leap` of `melody.phrases[next][0].pitch`.
- Put the ending in a copy of `melody.brief`, and call `Melody.grow`. That fits every phrase to it
  if there's a way, but it's a new melody, which has none of your regrowths or locks.
- Unlock the phrase in the way, if only a lock keeps it out of the list, as with a locked quotation.

Regrowing the phrase in the way only helps by luck. A regrowth doesn't know which ending you want,
so it still joins onto the present one, and prefers to start a step from that.

### Where a note came from
A note's `ancestry` gives the motif's note that it comes from, the recipe of its variant (which
notes were kept, the flip, the ornament and the shift), the phrase that it was grown in, and the
phrase that it was quoted from, if any.

demo/main.stet draws a tune as a piano roll, with its chords and each variant's recipe. Build it
with `stet build demo/main.stet -o tmp/demo`, and run `tmp/demo`, or `tmp/demo 7` for another seed.

### Speed
With a five-note motif and a range of two octaves, a 16-beat phrase takes about a millisecond.
Longer motifs and wider limits take more: with all 128 pitches and no limit on leaps, it's a third
of a second. Time and memory grow with the square of the motif's length, so keep it short: 100 notes
take a tenth of a second, but 1,000 take ten seconds and 7 GB. A harmony adds little to the time.

## What's proved and what's only tested
The search for notes isn't proved, but a proved check looks at everything that it proposes. So you
never get a melody that breaks your lengths, endings, scale or limits, or clashes with a chord as it
or a bar starts. It's also proved that repeats are identical, and that an edit leaves locked and
unrelated phrases alone. It's only tested that the search finds a melody whenever there is one,
opens it with the motif, avoids wrong thirds and follows the curve.

### Checked on every call
These rules are checked each time that a melody is grown, regrown or given a new ending:
- Every phrase fills its beats exactly, and ends on its note, which lasts at least a sixteenth.
- Every note is in the scale and the range, and no leap is too large, even between two phrases.
- No other note is shorter than a sixteenth, unless the motif's note that it comes from is. Then
  it's at least as long as that.
- The note that's sounding as a bar or a chord starts belongs to the chord. Only that very tick
  counts, so a note that's struck one tick later may clash.

It's proved that the check accepts just the melodies that keep those rules, and that no melody skips
it. That the search for notes keeps them isn't proved, so a bug there would be a panic.

### Proved
These are proved for every call that returns:
- `Scale.new` gives just the listed notes, in every octave.
- A brief with a mistake that `BriefError` lists is refused, and the mistake that's named is real.
  Any other brief can only be refused as `nothing_fits`.
- `notes()` has just the phrases' notes, in order, with each phrase starting when the plan says.
  What you play therefore keeps the rules above, with no gap or overlap, in repeats too.
- `chords()` has just the harmony's chords, if any, round and round with no gap until the melody
  ends. They're the chords that the check used.
- A repeat is always identical to its original.
- Every note has the pitch that its ancestry gives: that of a motif's note, flipped and shifted as
  its recipe says. Only an ornament can move it from there, by the steps in its `detour`.
- A regrowth lists just the phrase that you asked for, its original, and all that repeat or quote
  those, directly or through others. It stops at a phrase that's locked, or has to stay identical to
  one that is. A change of ending lists the same phrases.
- Neither of those two calls changes a lock, a locked phrase or any phrase that isn't in its list. A
  refusal changes nothing, not even the brief, and names the phrase that you gave.
- Both calls are refused as `no_such_phrase` just when there's none, and as `locked` just when the
  phrase, its original or a repeat of that is locked. After those, a new ending is refused if it's
  outside the scale, and then if it's outside the range. Next, it's refused as `next_too_far` just
  when a phrase that would stay comes right after it and starts too far away, and the first of those
  is named. The only other refusals are `no_alternative` for a regrowth and `nothing_fits` for a new
  ending.
- After a change of ending, the phrase, its original and all repeats of that end on the new note,
  and every other phrase ends as it did. The brief has that ending and is otherwise as it was. A
  regrowth never changes the brief, so the ending lasts.
- Asking for the ending that a phrase already has changes nothing. The list is then empty, unless
  it's refused as `locked`.
- Locking or unlocking a phrase changes that lock and nothing else.

The proofs leave these out, so they're only tested: that there's really no way when you get
`nothing_fits` or `no_alternative`, that the listed phrases are really grown again, that the notes
keep the motif's order and rhythm, how far an ornament strays, and the rest of a note's ancestry.

The compiler also makes sure that growing, regrowing and changing an ending use no clock, file or
outside randomness.

### Only tested
These are tested against a plain model (tests/model.tests), on generated briefs and on some 600
cramped ones, with and without a harmony:
- `nothing_fits` and `no_alternative` are given just when there's no way, and a regrown phrase
  sounds different.
- A new ending is refused as `nothing_fits` just when no earlier refusal applies, and a phrase that
  it reaches has no way to be filled.
- The melody opens with the motif, and a quotation as its source does, whenever there's a way,
  including after a regrowth or a change of ending.
- After that, a phrase plays wrong thirds for no longer than it has to, and so not at all if there's
  a way.
- A note names a phrase that it was quoted from just when it follows that phrase.
- Each variant is played with its own pitches and rhythm, and no last note is held for too long.
- Each note is as loud as the curve says, and the right notes are accented.

These are tested on samples:
- The rest of a note's ancestry is true, and a quotation follows its source beyond the opening.
- Joins are smooth, within a phrase and between two.
- A higher intensity is higher and busier, and on average never over 3% thinner for some 50 motifs.
- Variants prefer to keep within the bars, and weak beats prefer the chord's notes.
- The named scales and triads have the right notes.
- A seed repeats its melody, and other seeds give others.

Whether a melody sounds good isn't tested.
