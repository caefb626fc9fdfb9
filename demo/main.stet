// A program that uses the package. It grows a tune, and prints it with each figure's ancestry. Then
// it regrows the opening, while a lock keeps the phrase that quotes it.

import motifs { Brief, Limits, Melody, Scale, Tone, beat, fresh, quote, repeat }
import ./roll

fn tune() -> Brief {
  Brief {
    motif: [
      Tone { pitch: 60, ticks: beat / 2 },
      Tone { pitch: 62, ticks: beat / 2 },
      Tone { pitch: 64, ticks: beat },
      Tone { pitch: 67, ticks: beat },
      Tone { pitch: 64, ticks: beat },
    ],
    scale: Scale.major(60),
    limits: Limits { low: 55, high: 81, max_leap: 7 },
    plan: [
      fresh(beats: 16, ending: 62),
      quote(0, beats: 16, ending: 60),
      fresh(beats: 16, ending: 67),
      quote(2, beats: 16, ending: 67),
      repeat(1),
    ],
    intensity: [10, 30, 75, 100, 30],
  }
}

fn main() -> u8 {
  seed = seed_from_arguments() else {
    Log.line("usage: demo [SEED]")
    return 2
  }

  var melody = Melody.grow(tune(), seed)
  for number, notes in melody.phrases { Console.print("Phrase {number}\n{roll.drawn(notes)}") }

  melody.lock(1)
  for number in melody.regrow(0, seed) {
    Console.print("Phrase {number}, regrown\n{roll.drawn(melody.phrases[number])}")
  }

  0
}

fn seed_from_arguments() -> Int? {
  match Env.args() {
    [] => 1
    [seed] => seed.to_int()
    else => none
  }
}
