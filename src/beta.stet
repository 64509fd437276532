// The beta distribution, which describes how sure we are about a share of readers.
import ./libm { Libm }

pub type Weight = F64 where it > 0.0

// A belief about the share of readers who continue. It's as strong as having seen this many
// continue and this many leave.
pub data Beta { kept: Weight, lost: Weight }

pub fn Beta.of_mean(mean: F64, strength: F64) -> Beta {
  Beta { kept: mean * strength, lost: (1.0 - mean) * strength }
}

// How many readers the belief is worth.
pub fn Beta.strength(self) -> F64 { @kept + @lost }

pub fn Beta.mean(self) -> F64 { @kept / @strength() }

// The variance over the square of the mean, or a multiple of that. Multiplying it afterward would
// round differently, which can show in the score of a huge audience.
pub fn Beta.relative_variance(self, times: F64 = 1.0) -> F64 {
  times * @lost / (@kept * (@strength() + 1.0))
}

// The belief after seeing more readers. A few move it a little, and many outweigh it.
pub fn Beta.after(self, continued: Size, lost: Size) -> Beta {
  Beta { kept: @kept + F64(continued), lost: @lost + F64(lost) }
}

// The share who continue past all of these episodes, taken as independent. A product of betas isn't
// a beta, so this is the one with the same mean and variance. Nothing here subtracts numbers that
// are nearly equal, since a large audience's variance would be lost in the rounding.
pub fn through_all(episodes: [Beta]) -> Beta {
  var kept = 1.0, lost = 0.0, relative_variance = 0.0
  for episode in episodes {
    lost += kept * episode.lost / episode.strength()
    kept *= episode.mean()
    relative_variance += episode.relative_variance(times: 1.0 + relative_variance)
  }

  strength = lost / (kept * relative_variance) - 1.0
  Beta { kept: kept * strength, lost: lost * strength }
}

// The logarithm of the beta function for each belief, from one call to C.
pub fn log_betas(beliefs: [Beta]) -> List<F64> {
  var arguments = List<F64>()
  for belief in beliefs {
    arguments.extend([belief.kept, belief.lost, belief.strength()])
  }

  logs = Libm.lgamma(arguments)
  List.filled_by(beliefs.size, i => logs[3 * i] + logs[3 * i + 1] - logs[3 * i + 2])
}

// The logarithm of share^kept * (1 - share)^lost, which is highest at the mean.
pub fn Beta.log_weight(self, share: F64) -> F64 { @kept * share.ln() + @lost * Libm.log1p(-share) }

// The probability that the true share is above this one.
pub fn Beta.chance_above(self, share: F64) -> F64 {
  require 0.0 < share < 1.0

  scale = (@log_weight(share) - log_betas([self])[0]).exp()

  // The fraction converges quickly only below the mean, so above it the two sides change places.
  if share < (@kept + 1.0) / (@strength() + 2.0) {
    1.0 - scale / (@kept * continued_fraction(@kept, @lost, share))
  } else {
    scale / (@lost * continued_fraction(@lost, @kept, 1.0 - share))
  }
}

// Evaluates 1 + d1 / (1 + d2 / (1 + …)) for the incomplete beta function, by Lentz's method. The
// terms are those of section 8.17(v) of NIST's Digital Library of Mathematical Functions.
fn continued_fraction(a: F64, b: F64, x: F64) -> F64 {
  var value = 1.0, numerator_ratio = 1.0, denominator_ratio = F64.infinity()
  for step in 0..1_000_000 {
    m = F64(step)
    odd_term = -(a + m) * (a + b + m) * x / ((a + 2.0 * m) * (a + 2.0 * m + 1.0))
    even_term = (m + 1.0) * (b - m - 1.0) * x / ((a + 2.0 * m + 1.0) * (a + 2.0 * m + 2.0))

    before = value
    for term in [odd_term, even_term] {
      numerator_ratio = 1.0 + term / numerator_ratio
      denominator_ratio = 1.0 + term / denominator_ratio
      value *= numerator_ratio / denominator_ratio
    }

    if (value / before - 1.0).abs() < 1e-13 { return value }
  }

  panic("the fraction converges in about the square root of the number of readers")
}
