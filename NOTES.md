# Notes

## Open questions
- **What if a locked phrase repeats the one that's regrown?** It can't both stay as it is and stay
  identical. So a lock on a repeat also holds the phrase that it repeats, and regrowing that phrase
  is refused.
- **Does a repeat follow the intensity curve?** No. "Identical" is taken to include loudness, so a
  repeat keeps the intensity of its first hearing.
- **Is a requested ending one pitch, or that note in any octave?** It's taken to be one pitch.

## Rules that always hold
1. Every phrase fills its beats exactly, with no gap and no overlap.
2. A repeat is identical to the phrase that it repeats, even after a regrowth.
3. No note leaves my range or my scale, and no leap is larger than I allowed, even from one phrase
   into the next.
4. Every phrase ends on the note that I asked for.
5. Regrowing a phrase never touches a locked or an unrelated one, and if it's refused, nothing
   changes.
6. Every note comes from my motif, in just the way that its ancestry says.
7. The same brief and seed give me the same melody.
