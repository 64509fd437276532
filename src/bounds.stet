// Turns a belief about a share of readers into a cautious score.
import ./beta { Beta }

// How sure we have to be that a series is at least as good as its score.
const confidence = 0.95

// Scores are whole numbers, so that two which print the same are tied.
pub type Thousandths = Int where 0 <= it < 1000

// A beta can be so skewed that raising its mean, or narrowing it, lowers its bound. This lowers the
// mean of such a belief until that can't happen, and keeps its variance relative to that mean. So a
// series that keeps more readers may tie with another, but never falls behind it.
fn steadied(belief: Beta) -> Beta {
  relative_variance = belief.relative_variance()

  // Both limits were found numerically, for a confidence of 95%. Above the first, a bound of 0.1%
  // or more rises with the mean. The second keeps `lost` from going much below 0.1, so that the
  // bound falls as the variance grows.
  steady_strength = max(4.0 + 2.0 * relative_variance, (0.1 / relative_variance).sqrt())
  if belief.strength() >= steady_strength { return belief }

  odds_of_leaving = (steady_strength + 1.0) * relative_variance
  kept = steady_strength / (1.0 + odds_of_leaving)
  Beta { kept, lost: kept * odds_of_leaving }
}

// The most thousandths that we're confident the share is above.
fn lower_bound(belief: Beta) -> Thousandths {
  var sure = 0, unsure = 1000
  while unsure - sure > 1 {
    middle = (sure + unsure) / 2
    share = F64(middle) / 1000.0

    // The first test is Markov's inequality. It settles the beliefs with a vanishing mean, whose
    // weights are too large for lgamma's differences to be accurate.
    if belief.mean() >= confidence * share and belief.chance_above(share) >= confidence {
      sure = middle
    } else {
      unsure = middle
    }
  }

  sure
}

pub fn cautious_share(reach: Beta) -> Thousandths { lower_bound(steadied(reach)) }
