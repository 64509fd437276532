// Scores a series by the share of new readers who will reach the goal.
import ./beliefs
import ./beta { Beta }
import ./genres { Pattern }
import ./goals { Goal }
import ./waiting { Evidence, TalliedEpisode }

// How sure we have to be that a series is at least as good as its score.
const confidence = 0.95

// Up to this many readers may all stay by luck, or because they're the author's friends.
const handful = 5

// Scores are whole numbers, so that two which print the same are tied.
pub type Thousandths = Int where 0 <= it < 1000

pub data Score {
  cautious: Thousandths,  // The chart is ranked by this.
  expected: F64,
}

// The share who continue past all of these episodes, taken as independent. A product of betas isn't
// a beta, so this is the one with the same mean and variance. Nothing here subtracts numbers that
// are nearly equal, since a large audience's variance would be lost in the rounding.
fn through_all(episodes: [Beta]) -> Beta {
  var kept = 1.0, lost = 0.0, relative_variance = 0.0
  for episode in episodes {
    lost += kept * episode.lost / episode.strength()
    kept *= episode.mean()
    relative_variance += (1.0 + relative_variance) * episode.lost
      / (episode.kept * (episode.strength() + 1.0))
  }

  strength = lost / (kept * relative_variance) - 1.0
  Beta { kept: kept * strength, lost: lost * strength }
}

// A beta can be so skewed that raising its mean, or narrowing it, lowers its bound. This lowers the
// mean of such a belief until that can't happen, and keeps its variance relative to that mean. So a
// series that keeps more readers may tie with another, but never falls behind it.
fn steadied(belief: Beta) -> Beta {
  relative_variance = belief.lost / (belief.kept * (belief.strength() + 1.0))

  // Both limits were found numerically, for a confidence of 95%. Above the first, a bound of 0.1%
  // or more rises with the mean. The second keeps `lost` from going much below 0.1, so that the
  // bound falls as the variance grows.
  steady_strength = max(4.0 + 2.0 * relative_variance, (0.1 / relative_variance).sqrt())
  if belief.strength() >= steady_strength { return belief }

  odds_of_leaving = (steady_strength + 1.0) * relative_variance
  kept = steady_strength / (1.0 + odds_of_leaving)
  Beta { kept, lost: kept * odds_of_leaving }
}

// The most thousandths that we're confident the share is above.
fn lower_bound(belief: Beta) -> Thousandths {
  var sure = 0, unsure = 1000
  while unsure - sure > 1 {
    middle = (sure + unsure) / 2
    share = F64(middle) / 1000.0

    // The first test is Markov's inequality. It settles the beliefs with a vanishing mean, whose
    // weights are too large for lgamma's differences to be accurate.
    if belief.mean() >= confidence * share and belief.chance_above(share) >= confidence {
      sure = middle
    } else {
      unsure = middle
    }
  }

  sure
}

// The belief is the pattern for this number, moved by the settled readers of the episode that has
// it, if there's one. This says nothing of a repeated number, which `waiting.evidence` rules out.
spec fn is_belief_of(
  belief: Beta,
  number: Int,
  episodes: [TalliedEpisode],
  typical: Pattern,
) -> Bool {
  start = typical.at_episode(number)
  times = episodes.count(e => e.number == number and e.tally.continued + e.tally.lost > 0)
  (times != 0 or identical(belief, start))
    and (times != 1 or every e in episodes {
      if e.number == number and e.tally.continued + e.tally.lost > 0 {
        identical(belief, beliefs.of_episode(e.tally, start))
      }
    })
}

// The share who reach the goal. Each episode's counts are pulled toward the genre's pattern. An
// episode that readers haven't reached keeps that pattern, with all of its uncertainty.
fn reach_of(episodes: [TalliedEpisode], typical: Pattern, goal: Goal) -> Beta {
  // A belief is only moved by the settled readers of an episode before the goal.
  claim before Beta.after(_, continued, lost) {
    any episode in episodes {
      episode.number < goal and continued == episode.tally.continued and lost == episode.tally.lost
    }
  }

  // Each episode before the goal starts from the pattern for its own number, and none with a
  // settled reader is passed over.
  claim before through_all(shares) {
    shares.size == goal - 1
      and every at in 0..goal - 1 { is_belief_of(shares[at], at + 1, episodes, typical) }
  }

  var shares = List.filled_by(goal - 1, at => typical.at_episode(at + 1))
  for done, episode in episodes {
    invariant every at in 0..goal - 1 {
      is_belief_of(shares[at], at + 1, episodes[..done], typical)
    }

    if episode.number >= goal or not goals.is_measured(episode) { continue }
    edit belief = shares[episode.number - 1]
    belief = beliefs.of_episode(episode.tally, belief)
  }

  through_all(shares)
}

fn cautious_share(reach: Beta) -> Thousandths { lower_bound(steadied(reach)) }

// Only those who continued are counted, or a sixth reader could raise a score by leaving.
fn has_more_than_handful(series: Evidence) -> Bool {
  claim result == any e in series.episodes { e.number <= 9 and e.tally.continued > 5 }

  series.episodes.any(episode => goals.is_measured(episode) and episode.tally.continued > handful)
}

// A handful of readers can lower a score, but can't lift it above that of a series with no
// evidence.
pub fn score(series: Evidence, typical: Pattern, goal: Goal) -> Score {
  claim before reach_of(_, pattern, asked) { identical(pattern, typical) and asked == goal }

  // Both numbers come from the series' own episodes, and only a handful's score is held down.
  claim any reach_of(given, _, _) returned reach {
    given == series.episodes
      and identical(result.expected, reach.mean())
      and any cautious_share(bounded) returned own {
        identical(bounded, reach)
          and result.cautious <= own
          and (result.cautious == own or not has_more_than_handful(series))
      }
  }

  claim has_more_than_handful(series) or any reach_of(given, _, _) returned unread {
    given.is_empty() and any cautious_share(bounded) returned most {
      identical(bounded, unread) and result.cautious <= most
    }
  }

  reach = reach_of(series.episodes, typical, goal)
  var cautious = cautious_share(reach)
  if not has_more_than_handful(series) {
    cautious = min(cautious, cautious_share(reach_of([], typical, goal)))
  }

  Score { cautious, expected: reach.mean() }
}
