// The ways in which a lock or an edit can be refused.

// Why a melody can't be changed as asked. Each case holds the number that was given, and
// `next_too_far` then has that of the first phrase that's in the way of a new ending.
pub type EditError =
  | no_such_phrase(Int)
  | locked(Int)
  | no_alternative(Int)
  | ending_not_in_scale(Int)
  | ending_out_of_range(Int)
  | nothing_fits(Int)
  | next_too_far(Int, Size)

EditError is Shown {
  fn text(self) -> Text {
    match self {
      :no_such_phrase(phrase) => "there's no phrase {phrase}"
      :locked(phrase) => "phrase {phrase} is locked, or is identical to one that is"
      :no_alternative(phrase) => "nothing else fits in place of phrase {phrase}"
      :ending_not_in_scale(phrase) => "the new ending of phrase {phrase} isn't in the scale"
      :ending_out_of_range(phrase) =>
        "the new ending of phrase {phrase} is outside the allowed range"
      :nothing_fits(phrase) => "nothing fits if phrase {phrase} ends on that note"
      :next_too_far(phrase, next) =>
        "phrase {next} starts too large a leap from the new ending of phrase {phrase}"
    }
  }
}
