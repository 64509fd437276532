// Each episode has 1,000 settled readers, of whom these continued.
fn remaining(kept: [Int]) -> List<Int> {
  tallies = kept.map(continued => Tally { continued, lost: 1000 - continued })
  leave_out(tallies).map(tally => tally.continued)
}

test "under half of the middle share is left out, and exactly half isn't" {
  expect remaining([900, 299, 600, 300, 700]) == [900, 600, 300, 700]
}

test "of two middle shares, the lower is taken" {
  expect remaining([900, 299, 900, 600]) == [900, 900, 600]
  expect remaining([900, 300, 900, 600]) == [900, 300, 900, 600]
}

test "episodes that keep almost nobody aren't outliers if they're half or more" {
  expect remaining([0]) == [0]
  expect remaining([900, 0, 0, 900]) == [900, 0, 0, 900]
}

test "the middle goes by shares, whatever the audiences or the waiting readers" {
  small = Tally { continued: 18, lost: 2, waiting: 5000 }
  expect leave_out([small, Tally { continued: 400_000, lost: 600_000 }, small]) == [small, small]
}

test "shares that are the same as floats are told apart, in any order" {
  lower = Tally { continued: 9_999_999_996, lost: 2 }
  higher = Tally { continued: 9_999_999_997, lost: 2 }
  half_of_lower = Tally { continued: 4_999_999_998, lost: 5_000_000_000 }
  expect leave_out([half_of_lower, lower, higher]).size == 3
  expect leave_out([half_of_lower, higher, lower]).size == 3
  expect leave_out([half_of_lower, higher, higher]).size == 2
}
