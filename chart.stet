// Finds the chord on any beat of a melody, and says whether that beat is strong.

import ./harmony { Chord, Harmony, HeardChord, are_heard }

// `starts` has the beat on which each chord is first heard, and then that on which the list starts
// again.
pub type Chart { pub readonly given: Harmony, starts: List<Int> }
  claim @starts.size == @given.chords.size + 1
  claim every i, start in @starts { start == beats_before(@given.chords, i) }

pub fn Chart.new(take given: Harmony) -> Chart {
  claim identical(result.given, old given)

  var starts: List<Int> = [0]
  for i, chord in given.chords { starts.push(starts[i] + chord.beats) }

  Chart { given, starts }
}

// What's under one beat of the melody. `chord` is a number in the harmony's list.
pub data Footing { chord: Size, is_strong: Bool }

// Returns none if there are no chords.
pub fn Chart.on(self, beat_number: Int) -> Footing? {
  require beat_number >= 0
  claim (result is none) == @given.chords.is_empty()
  claim if result is some(footing) {
    footing.chord < @given.chords.size
      and footing.is_strong == is_strong(@given, footing.chord, beat_number)
      and every i in 0..@given.chords.size {
        is_played_on(@given.chords, i, beat_number) == (i == footing.chord)
      }
  }

  if @given.chords.is_empty() { return none }

  into_list = beat_number % @starts[@given.chords.size]
  chord = @starts.partition_point(start => start <= into_list) - 1
  Footing {
    chord,
    is_strong: @starts[chord] == into_list or beat_number % @given.beats_per_bar == 0,
  }
}

// The claims are written in terms of these definitions, which are never compiled.

// Whether the chord with this number in the list is the one that's played on a beat.
pub spec fn is_played_on(chords: [Chord], number: Int, beat_number: Int) -> Bool {
  0 <= number < chords.size and 0 <= beats_into(chords, number, beat_number) < chords[number].beats
}

// Whether a bar or this chord starts on a beat.
pub spec fn is_strong(given: Harmony, number: Int, beat_number: Int) -> Bool {
  beat_number % given.beats_per_bar == 0 or beats_into(given.chords, number, beat_number) == 0
}

// How far a beat is past a chord's start, on the same time through the list.
spec fn beats_into(chords: [Chord], number: Int, beat_number: Int) -> Int {
  if chords.size == 0 { return 0 }
  beat_number % beats_before(chords, chords.size) - beats_before(chords, number)
}

spec fn beats_before(chords: [Chord], number: Int) -> Int {
  claim result >= if number <= chords.size { max(number, 0) } else { 0 }

  if 0 < number <= chords.size {
    beats_before(chords, number - 1) + chords[number - 1].beats
  } else {
    0
  }
}

// The chords that are listed for playing are the ones that the chart finds, on the same beats.
pub proof fn is_as_heard(heard: [HeardChord], chords: [Chord], end: Int, i: Int, beat_number: Int) {
  require are_heard(heard, chords, end) and 0 <= i < heard.size
  require heard[i].start <= beat_number * 480 < heard[i].start + heard[i].ticks
  claim is_played_on(chords, i % chords.size, beat_number)
  claim beats_into(chords, i % chords.size, beat_number) * 480 == beat_number * 480 - heard[i].start

  starts_on_time(heard, chords, end, i)
  is_in_order(chords, i % chords.size + 1, chords.size)
}

proof fn starts_on_time(heard: [HeardChord], chords: [Chord], end: Int, i: Int) {
  require are_heard(heard, chords, end) and 0 <= i < heard.size
  decreases i

  spec rounds = i / chords.size
  claim heard[i].start
    == 480 * (rounds * beats_before(chords, chords.size) + beats_before(chords, i % chords.size))

  if i > 0 { starts_on_time(heard, chords, end, i - 1) }
}

proof fn is_in_order(chords: [Chord], earlier: Int, later: Int) {
  require 0 <= earlier <= later <= chords.size
  decreases later
  claim beats_before(chords, earlier) <= beats_before(chords, later)

  if earlier < later { is_in_order(chords, earlier, later - 1) }
}
