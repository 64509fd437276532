test "evidence moves a belief in proportion to its size" {
  typical = Beta.of_mean(0.75, 20.0)
  expect typical == Beta { kept: 15.0, lost: 5.0 }
  expect typical.after(0, 0) == typical
  expect typical.after(5, 0).mean() == 0.8
  expect typical.after(1_000_000, 1_000_000).mean().is_near(0.5, 1e-5)
}

// The expected chances are from mpmath's betainc, at 30 digits.
test "chances agree with an outside reference" {
  cases = [
    (2.0, 3.0, 0.4, 0.4752),
    (0.5, 0.5, 0.01, 0.93623143914148),
    (30.5, 2.25, 0.85, 0.94637235949852),
    (700.0, 300.0, 0.68, 0.915037428128722),
    (700.0, 300.0, 0.73, 0.0177057971435751),
    (0.01, 2.0, 0.001, 0.057422488738047),
    (5.0, 0.001, 0.999, 0.995182515110109),
  ]
  for (kept, lost, share, chance) in cases {
    expect Beta { kept, lost }.chance_above(share).is_near(chance, 1e-10)
  }
}

type Few = Int where 1 <= it <= 40
type Percent = Int where 1 <= it <= 99

// For whole weights, it's the chance of fewer than `kept` heads in kept + lost - 1 tosses.
test "chances agree with a sum over coin tosses" (kept: Few, lost: Few, percent: Percent) {
  share = F64(percent) / 100.0
  tosses = kept + lost - 1
  var expected = 0.0, ways = 1.0
  for heads in 0..kept {
    expected += ways * share.powi(heads) * (1.0 - share).powi(tosses - heads)
    ways *= F64(tosses - heads) / F64(heads + 1)
  }

  expect Beta { kept: F64(kept), lost: F64(lost) }.chance_above(share).is_near(expected, 1e-10)
}

test "the largest audience gives a bell curve" {
  belief = Beta { kept: 5e9, lost: 5e9 }
  deviation = 5e-6
  expect belief.chance_above(0.5).is_near(0.5, 1e-4)
  expect belief.chance_above(0.5 - deviation).is_near(0.841345, 1e-4)
  expect belief.chance_above(0.5 + 2.0 * deviation).is_near(0.02275, 1e-4)
  expect belief.chance_above(0.001) == 1.0 and belief.chance_above(0.999) == 0.0
}

test "betas that multiply to a beta give exactly that one" {
  product = through_all([Beta { kept: 3.0, lost: 2.0 }, Beta { kept: 5.0, lost: 4.0 }])
  expect product.kept.is_near(3.0, 1e-12) and product.lost.is_near(6.0, 1e-12)
}
