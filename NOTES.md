# Notes

## Open questions
None.

## Rules that always hold
These hold when a melody is grown, and after every edit, which is a regrowth or a change of ending.
1. Every phrase fills its beats exactly, with no gap and no overlap.
2. A repeat is identical to the phrase that it repeats.
3. No note leaves my range or my scale, and no leap is larger than I allowed, even from one phrase
   into the next.
4. Every phrase ends on the note that I last asked for, for at least a sixteenth. No other note is
   shorter than that, unless it is in my motif, and then it's never made shorter still.
5. An edit changes only the phrases that it lists, and never lists a locked or an unrelated one.
6. Every note comes from my motif, in just the way that its ancestry says.
7. The same brief and seed give me the same melody.
8. On every strong beat, the note that I hear belongs to the chord, in repeats too.
9. I never hear a chord's wrong third where the other rules leave a way to avoid it.
10. Each refusal is given just when it's true, whatever the seed, and changes nothing, not even the
    brief.

## Other rules
### The brief
- A motif has no rests, and nor does a melody.
- A motif's leaps are judged as it's given, so one that's too large is refused even if a shift would
  narrow it. Any other mistake in the brief is named first.
- A note, a phrase, a chord or a bar lasts at most 2^28 - 1 ticks (559,240 beats), the longest wait
  in a MIDI file.
- A phrase may repeat or quote only an earlier one. An empty plan gives an empty melody.
- `nothing_fits` names a repeat's original if that has no way to join on, or to fit the chords,
  where it's repeated.
- A seed needn't give the same melody in a later version, so a program that has to keep a melody
  should save its notes.

### Variants
- Shifts and flips are by steps of the scale, and a flip is around the motif's first note. Pitches
  are never bent to reach an ending or to fit a chord.
- Shortening keeps the motif's head or its tail. A single note of a longer motif may only close a
  phrase.
- Ornaments divide only a note that's a whole number of sixteenths, so they leave alone triplets and
  notes that were played off the beat.
- Variants prefer to keep within the bars, and each bar line that one crosses counts against it. So
  a long motif is heard whole less often in short bars. Without a harmony, a bar is as long as the
  motif.

### Openings and endings
- The melody opens with the motif as given, whenever the first phrase has a way to that fits any
  harmony. Its last note may be held or cut, like any variant's, even if another would fit after it.
- A quotation opens with the same part of the motif as its source, the same way up, whenever it has
  a way to that fits any harmony, and prefers to follow it for half its length. It may be shifted or
  decorated anew. If there's no way, it's still grown, and its notes' ancestry claims no quotation
  that didn't happen. A figure that starts in the second half never counts as quoted, even if it
  matches the source.
- A phrase prefers to start a step from the note before it, wherever it's heard. The melody's
  opening comes before that, and so as a rule does a quotation's starting on its source's pitch.
- Two things come before the rules for openings: a sixteenth for the phrase's last note, and a
  regrown phrase's sounding different. A brief that can only be met with a shorter last note is
  `nothing_fits`.
- An ending is one pitch, and not that note in any octave.
- A phrase's last note is cut or held to fit. It's held for at most four more beats, or the motif's
  length if that's longer. Its variant and the motif are each first rounded up to whole beats.

### Intensity
- A note's velocity follows the curve on the beat where it starts, from 44 at level 0 to 110 at
  level 100. Without a harmony, the first note of each variant gets 8 more. With one, each note
  that's struck just as a bar begins does.
- A higher intensity favors whichever variants have the most notes to the beat, so a climax leans on
  the motif's quickest part.
- Levels up to 20 are all about as calm as each other. Among them the change of register can cost a
  motif of long notes a few percent of its notes.
- A repeat keeps the accents of its first hearing, wherever its own bar lines fall.

### Chords
- Bars and chords run from the melody's first beat, straight across the phrases. With no chords,
  only the bars apply.
- A chord's notes are just the listed semitones above its root, in every octave, so the root is one
  only if it's listed.
- A chord with no note in the scale is a mistake in the brief, even if the melody ends before it.
  The first such chord is named.
- The strong beats are the first of each bar, and each on which a chord starts. A chord that's
  played twice running starts twice, and `chords()` lists it twice. The note that counts may be
  struck or held, and may be the motif's, an ornament or an ending.
- Other beats prefer the chord's notes, above all for a note that's longer than a beat, and in the
  middle of a bar: the third beat of four or five, or the second of three.
- A repeated phrase weighs the bars and the chords of all its hearings alike.
- A phrase that can't avoid wrong thirds plays them for as few ticks as it can, added up over every
  place where it's heard. So an ending that's a wrong third is kept short.
- Each phrase avoids wrong thirds as it's grown. A source doesn't choose its opening to spare its
  quotations one, and a phrase that stays keeps one that a new ending before it would let it avoid.

### Edits
- An edit stops at a locked phrase, so a locked quotation's `quoted_from` then means its source as
  it was before the edit.
- Only the phrase that was asked for has to sound different after a regrowth. A quotation may come
  out as it was.
- A phrase with a new ending is grown afresh from the seed. It neither keeps nor avoids its old
  notes.
- `next_too_far` names the phrase in the way by its own number, even if it's a repeat. If a phrase
  that's grown again has no way to join onto the new ending, that's `nothing_fits`.
