// A program that uses the package. It grows a tune, and prints it with its chords and each figure's
// ancestry. Then it regrows the opening, while a lock keeps the phrase that quotes it.

import motifs { Brief, Chord, Harmony, Limits, Melody, Scale, Tone, beat, fresh, quote, repeat }
import ./roll

fn tune() -> Brief {
  Brief {
    motif: [
      Tone { pitch: 60, ticks: beat / 2 },
      Tone { pitch: 62, ticks: beat / 2 },
      Tone { pitch: 64, ticks: beat },
      Tone { pitch: 67, ticks: beat },
      Tone { pitch: 64, ticks: beat },
    ],
    scale: Scale.major(60),
    limits: Limits { low: 55, high: 81, max_leap: 7 },
    plan: [
      fresh(beats: 16, ending: 62),
      quote(0, beats: 16, ending: 60),
      fresh(beats: 16, ending: 67),
      quote(2, beats: 16, ending: 67),
      repeat(1),
    ],
    intensity: [10, 30, 75, 100, 30],
    harmony: Harmony { beats_per_bar: 4, chords: chords() },
  }
}

// Four bars for each phrase.
fn chords() -> List<Chord> {
  c = Chord.major(48, beats: 4)
  dm = Chord.minor(50, beats: 4)
  f = Chord.major(53, beats: 4)
  g = Chord.major(55, beats: 4)
  am = Chord.minor(57, beats: 4)
  phrases = [[c, am, f, g], [c, f, g, c], [am, f, dm, g], [f, c, dm, g], [c, f, g, c]]
  phrases.flat_map(bars => bars.list())
}

fn main() -> u8 {
  seed = seed_from_arguments() else {
    Log.line("usage: demo [SEED]")
    return 2
  }

  var melody = Melody.grow(tune(), seed)
  for number in 0..melody.phrases.size {
    Console.print("Phrase {number}\n{roll.drawn(melody, number)}")
  }

  melody.lock(1)
  for number in melody.regrow(0, seed) {
    Console.print("Phrase {number}, regrown\n{roll.drawn(melody, number)}")
  }

  0
}

fn seed_from_arguments() -> Int? {
  match Env.args() {
    [] => 1
    [seed] => seed.to_int()
    else => none
  }
}
