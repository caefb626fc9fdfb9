// Musical time, in whole numbers so that lengths add up exactly.

// Ticks in one beat. It divides evenly into halves, triplets and quintuplets.
pub const beat = 480

// The longest note or phrase, which is the longest wait that a MIDI file can hold.
const max_ticks = 0x0fff_ffff

pub type Ticks = Int where 1 <= it <= max_ticks
pub type Beats = Int where 1 <= it <= max_ticks / beat
