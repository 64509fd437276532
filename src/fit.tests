import random

const no_idea = Beta { kept: 1.0, lost: 1.0 }

// Draws an episode's true share from Beta(kept, lost), which is the kept-th smallest of
// kept + lost - 1 uniform numbers, and then its readers from that share.
fn draw_episode(edit rng: random.Rng, kept: Size, lost: Size, readers: Size) -> Tally {
  share = List.filled_by(kept + lost - 1, _ => rng.float()).sorted_by(x => x)[kept - 1]
  var continued = 0
  for _ in 0..readers {
    if rng.float() < share { continued += 1 }
  }

  Tally { continued, lost: readers - continued }
}

test "a known pattern is recovered from small audiences" {
  (kept, lost) = each((16, 4), (3, 3), (57, 3))
  var rng = random.new(1)
  tallies = List.filled_by(1500, _ => draw_episode(edit rng, kept, lost, 1 + rng.below(100)))

  learned = pattern(tallies, no_idea)
  expect learned.mean().is_near(F64(kept) / F64(kept + lost), 0.01)
  expect (learned.strength() / F64(kept + lost)).is_near(1.0, 0.15)
}

test "one huge series doesn't decide what's typical" {
  ordinary = List.filled(20, Tally { continued: 60, lost: 40 })
  learned = pattern(ordinary + [Tally { continued: 9_000_000, lost: 1_000_000 }], no_idea)
  expect learned.mean().is_near(0.615, 0.01)
}

test "without evidence the broader pattern stands, and thin evidence hardly moves it" {
  broader = Beta.of_mean(0.6, 40.0)
  expect pattern([], broader) == broader
  expect pattern([Tally { waiting: 500 }], broader) == broader
  expect 0.6 < pattern([Tally { continued: 2 }], broader).mean() < 0.625
}

test "a pattern is never certain, even if every reader did the same" {
  tally = each(
    Tally { continued: 10_000_000_000 },
    Tally { lost: 10_000_000_000 },
    Tally { continued: 5_000_000_000, lost: 5_000_000_000 },
  )
  learned = pattern(List.filled(10_000, tally), no_idea)
  expect 0.0001 < learned.mean() < 0.9999
  expect 1.999 < learned.strength() < 100.001
}

test "episodes that are all alike count for 100 readers, and opposite ones for 2" {
  alike = List.filled(100, Tally { continued: 600_000, lost: 400_000 })
  opposite = List.filled(50, Tally { continued: 1000 }) + List.filled(50, Tally { lost: 1000 })
  expect pattern(alike, no_idea).strength().is_near(100.0, 1e-6)
  expect pattern(opposite, no_idea).strength().is_near(2.0, 1e-6)
}

type Sample = List<(u8, u8)> where 1 <= it.size <= 6

// The likelihood here draws readers one at a time, as from an urn, and doesn't use lgamma.
fn plain_height(mean: F64, strength: F64, sample: Sample) -> F64 {
  var total = mean.ln() + (1.0 - mean).ln() - (strength / 2.0).ln().powi(2) / 2.0
  for (continued, lost) in sample {
    for i in 0..Int(continued) { total += (mean * strength + F64(i)).ln() }
    for i in 0..Int(lost) { total += ((1.0 - mean) * strength + F64(i)).ln() }
    for i in 0..Int(continued) + lost { total -= (strength + F64(i)).ln() }
  }

  total
}

test "no pattern on a coarse grid explains the episodes better" (sample: Sample) {
  learned = pattern(sample.map(((continued, lost)) => Tally { continued, lost }), no_idea)
  reached = plain_height(learned.mean(), learned.strength(), sample)
  for tenths in 1..=9 {
    for strength in [2.0, 5.0, 20.0, 100.0] {
      expect plain_height(F64(tenths) / 10.0, strength, sample) <= reached + 1e-4
    }
  }
}
