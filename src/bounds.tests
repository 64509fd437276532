import random

test "a bound is rounded down to a thousandth" {
  // The chance that Beta(n, 1) is below x is x^n, so the bound is 0.05^(1/n).
  expect lower_bound(Beta { kept: 2.0, lost: 1.0 }) == 223
  expect lower_bound(Beta { kept: 10.0, lost: 1.0 }) == 741
  expect lower_bound(Beta { kept: 1e9, lost: 1.0 }) == 999
  expect lower_bound(Beta { kept: 1.0, lost: 1e90 }) == 0
}

test "the true share is above the bound 95 times in 100" {
  weights = [(6, 4), (16, 4), (9, 1), (19, 1), (19, 1), (29, 1), (29, 1), (29, 1), (29, 1)]
  beliefs = weights.map(((kept, lost)) => Beta { kept: F64(kept), lost: F64(lost) })
  bound = F64(lower_bound(beta.through_all(beliefs))) / 1000.0

  var rng = random.new(7), above = 0
  for _ in 0..4000 {
    var share = 1.0
    for (kept, lost) in weights {
      share *= List.filled_by(kept + lost - 1, _ => rng.float()).sorted_by(x => x)[kept - 1]
    }

    if share > bound { above += 1 }
  }

  expect 3760 <= above <= 3840
}
