// A lock keeps a phrase as it is, along with those that have to be identical to it.

import ./oracle { expect_lawful }
import ./samples { family }

test "a locked quotation stays, and shelters what's made from it" {
  var melody = family()
  melody.lock(3)
  expect melody.regrow(1, 2) == [1, 2]
  expect melody.phrases[3..] == family().phrases[3..]
  expect_lawful(melody)
}

test "a locked repeat holds its original" {
  var melody = family()
  melody.lock(5)
  expect melody.regrow(3, 2) fails :locked(3)
  expect melody.regrow(1, 2) == [1, 2]
}

test "a locked phrase can't be regrown, even through its repeat, until it's unlocked" {
  var melody = family()
  melody.lock(1)
  expect melody.regrow(each(1, 2), 2) fails :locked(_)
  melody.unlock(1)
  expect melody == family() and melody.regrow(1, 2) == [1, 2, 3, 5, 6]
}
