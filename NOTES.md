# Notes

## Open questions
- **What if a locked phrase repeats the one that's regrown?** It can't both stay as it is and stay
  identical. So a lock on a repeat also holds the phrase that it repeats, and regrowing that phrase
  is refused.
- **Does a repeat follow the intensity curve?** No. "Identical" is taken to include loudness, so a
  repeat keeps the intensity of its first hearing.
- **Is a requested ending one pitch, or that note in any octave?** It's taken to be one pitch.
- **What does regrowing a repeat do?** It regrows the original too, since the two stay identical.
- **May the opening motif's last note be held?** It may. A first phrase that's a little longer than
  the motif, and ends on the same note, may be the motif alone with that note held, even if there's
  room for another variant after it. With a 4-beat motif in 6 beats, that's about half of all seeds
  at intensity 0, and one in 25 at 40. The alternative is to hold it only if nothing can follow.
- **Must a seed give the same melody in later versions?** It's taken not to, and no test pins one,
  so retuning a preference or breaking a tie another way changes it. A program that has to keep a
  melody should save its notes. The alternative is to pin some melodies in a test, and stop tuning.
- **How short may a cut leave a phrase's ending?** A sixteenth, as with an ornament's notes. A brief
  that can only be met with less is refused as `nothing_fits`. The alternative is to allow such an
  ending as a last resort, though it may be too short to hear.

## Rules that always hold
1. Every phrase fills its beats exactly, with no gap and no overlap.
2. A repeat is identical to the phrase that it repeats, even after a regrowth.
3. No note leaves my range or my scale, and no leap is larger than I allowed, even from one phrase
   into the next.
4. Every phrase ends on the note that I asked for, and I can hear it. No note is shorter than a
   sixteenth, unless it is in my motif, and then it's never made shorter still.
5. Regrowing a phrase never touches a locked or an unrelated one, and if it's refused, nothing
   changes.
6. Every note comes from my motif, in just the way that its ancestry says.
7. The same brief and seed give me the same melody.

## Other rules
- A motif has no rests, and nor does a melody. A motif outside the range is shifted into it.
- Shifts and flips are by steps of the scale, and a flip is around the motif's first note.
- Shortening keeps the motif's head or its tail. A single note of a longer motif may only close a
  phrase.
- Ornaments divide only a note that's a whole number of sixteenths, so they leave alone triplets and
  notes that were played off the beat.
- Every variant starts on a beat, so its last note is held until the next beat.
- A phrase's last note is cut or held to fit. It's held for at most four more beats, or the motif's
  length if that's longer. Its variant and the motif are each first rounded up to whole beats.
  Pitches are never bent to reach an ending.
- A note's velocity follows the curve on the beat where it starts, from 44 at level 0 to 110 at
  level 100. The first note of each variant gets 8 more.
- A note or a phrase lasts at most 2^28 - 1 ticks (559,240 beats), the longest wait in a MIDI file.
- A phrase may repeat or quote only an earlier one. An empty plan gives an empty melody.
- Whether a brief can be met doesn't depend on the seed.
- `nothing_fits` names a repeat's original if that has no way to join on where it's repeated.
- The melody opens with the motif as given, whenever the first phrase has a way to. Its last note
  may be held or cut, like any variant's.
- A phrase prefers to start a step from the note before it, wherever it's heard. The melody's opening
  comes before that, and so as a rule does a quotation's starting on its source's pitch.
- A quotation opens with the same part of the motif as its source, the same way up, whenever it has
  a way to, and prefers to follow it for half its length. It may be shifted or decorated anew. If
  there's no way, it's still grown, and its notes' ancestry claims no quotation that didn't happen.
  A figure that starts in the second half never counts as quoted, even if it matches the source.
- A regrowth stops at a locked phrase, so what's made from that phrase stays too. A locked
  quotation's `quoted_from` then means its source as it was before the regrowth.
- Only the phrase that was asked for has to sound different. A quotation may come out as it was.
- Sounding different comes first, so a regrown phrase gives up the motif's or its source's opening
  if it had only the one way to keep it.
