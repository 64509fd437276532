// Keeps outliers out of a fit. They're the episodes that kept under half of its middle share. Just
// one that everyone leaves would make its whole group look as if it varied wildly. Shares are
// compared exactly, since floats could tie two that differ.
import ./waiting { Tally }

spec fn keeps_less(one: Tally, other: Tally) -> Bool {
  one.continued * (other.continued + other.lost) < other.continued * (one.continued + one.lost)
}

spec fn keeps_under_half(one: Tally, other: Tally) -> Bool {
  2 * one.continued * (other.continued + other.lost) < other.continued * (one.continued + one.lost)
}

// It has the middle share, or the lower of the middle two.
spec fn is_middle(middle: Tally, tallies: [Tally]) -> Bool {
  2 * tallies.count(other => keeps_less(other, middle)) < tallies.size
    and 2 * tallies.count(other => keeps_less(middle, other)) <= tallies.size
}

// The share that one kept, over the denominator that it has in common with the other's.
fn scaled_share(one: Tally, other: Tally) -> i128 { i128(one.continued) * other.settled() }

fn middle_of(tallies: [Tally]) -> Tally {
  require not tallies.is_empty(), tallies.all(tally => tally.settled() > 0)

  claim tallies.has(result) and is_middle(result, tallies)

  var in_order = copy tallies
  in_order.sort_with((a, b) => scaled_share(a, b) < scaled_share(b, a))
  in_order[(in_order.size - 1) / 2]
}

// Leaves out the episodes that kept under half of the middle share.
pub fn leave_out(tallies: [Tally]) -> List<Tally> {
  claim any middle in tallies {
    is_middle(middle, tallies)
      and result == tallies.filter(tally => not keeps_under_half(tally, middle))
  }

  // A fit is never left with just a few of its episodes.
  claim 2 * result.size > tallies.size

  middle = middle_of(tallies)
  rest = tallies.filter(tally => 2 * scaled_share(tally, middle) >= scaled_share(middle, tally))

  // Those that are left out are all below the middle.
  spec left_out = tallies.count(tally => keeps_under_half(tally, middle))
  prove rest == tallies.filter(tally => not keeps_under_half(tally, middle))
  prove rest.size + left_out == tallies.size
  prove left_out <= tallies.count(tally => keeps_less(tally, middle))
  rest
}
