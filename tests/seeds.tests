// The same seed gives the same notes, and other seeds give others.

import motifs { Melody, fresh, quote }
import ./model { Sound, sound_of }
import ./new_ending { four_phrases }
import ./samples { song, with_plan }

test "the seed decides the melody" {
  expect Melody.grow(song(), 1) == Melody.grow(song(), 1)
  expect Melody.grow(song(), 1) != Melody.grow(song(), 2)
}

test "different seeds give different phrases, and not just a few" {
  brief = with_plan([fresh(16, 62), fresh(16, 60)])
  var tunes = [Set<List<Int>>(), Set<List<Int>>()]
  for seed in 0..40 {
    for phrase, notes in Melody.grow(brief, seed).phrases {
      tunes[phrase].add(notes.map(note => Int(note.pitch)))
    }
  }

  expect tunes[0].size >= 30 and tunes[1].size >= 30
}

test "the seed decides a regrowth, and different seeds give different phrases and quotations" {
  before = Melody.grow(with_plan([fresh(16, 62), quote(0, 16, 60)]), 1)
  var phrases = Set<Sound>(), quotations = Set<Sound>()
  for seed in 0..40 {
    var melody = copy before, again = copy before
    expect melody.regrow(0, seed) == again.regrow(0, seed) and melody == again
    phrases.add(sound_of(melody.phrases[0]))
    quotations.add(sound_of(melody.phrases[1]))
  }

  expect phrases.size >= 30 and quotations.size >= 30
}

test "the seed decides a changed phrase, and different seeds give different ones" {
  before = Melody.grow(four_phrases(), 1)
  var phrases = Set<Sound>()
  for seed in 0..40 {
    var melody = copy before, again = copy before
    expect melody.change_ending(2, 64, seed) == again.change_ending(2, 64, seed) and melody == again
    phrases.add(sound_of(melody.phrases[2]))
  }

  expect phrases.size >= 30
}
