// Scores a series by the share of new readers who will reach the goal.
import ./beliefs
import ./beta { Beta }
import ./bounds { Thousandths }
import ./genres { Pattern }
import ./goals { Goal }
import ./waiting { TalliedEpisode }

pub data Score {
  cautious: Thousandths,  // The chart is ranked by this.
  expected: F64,
}

// The belief is the pattern for this number, moved by the settled readers of the episode that has
// it, if there's one. This says nothing of a repeated number, which `waiting.evidence` rules out.
spec fn is_belief_of(
  belief: Beta,
  number: Int,
  episodes: [TalliedEpisode],
  typical: Pattern,
) -> Bool {
  start = typical.at_episode(number)
  times = episodes.count(e => e.number == number and e.tally.continued + e.tally.lost > 0)
  (times != 0 or identical(belief, start))
    and (times != 1 or every e in episodes {
      if e.number == number and e.tally.continued + e.tally.lost > 0 {
        identical(belief, beliefs.of_episode(e.tally, start))
      }
    })
}

// The share who reach the goal. Each episode's counts are pulled toward the genre's pattern. An
// episode that readers haven't reached keeps that pattern, with all of its uncertainty.
fn reach_of(episodes: [TalliedEpisode], typical: Pattern, goal: Goal) -> Beta {
  // A belief is only moved by the settled readers of an episode before the goal.
  claim before Beta.after(_, continued, lost) {
    any episode in episodes {
      episode.number < goal and continued == episode.tally.continued and lost == episode.tally.lost
    }
  }

  // Each episode before the goal starts from the pattern for its own number, and none with a
  // settled reader is passed over.
  claim before beta.through_all(shares) {
    shares.size == goal - 1
      and every at in 0..goal - 1 { is_belief_of(shares[at], at + 1, episodes, typical) }
  }

  var shares = List.filled_by(goal - 1, at => typical.at_episode(at + 1))
  for done, episode in episodes {
    invariant every at in 0..goal - 1 {
      is_belief_of(shares[at], at + 1, episodes[..done], typical)
    }

    if episode.number >= goal or not goals.is_measured(episode) { continue }
    edit belief = shares[episode.number - 1]
    belief = beliefs.of_episode(episode.tally, belief)
  }

  beta.through_all(shares)
}

// What these episodes earn. The chart may then hold it down, as handfuls.stet says.
pub fn score(episodes: [TalliedEpisode], typical: Pattern, goal: Goal) -> Score {
  claim before reach_of(_, pattern, asked) { identical(pattern, typical) and asked == goal }

  // Both numbers come from these episodes.
  claim any reach_of(given, _, _) returned reach {
    given == episodes
      and identical(result.expected, reach.mean())
      and any bounds.cautious_share(bounded) returned bound {
        identical(bounded, reach) and result.cautious == bound
      }
  }

  reach = reach_of(episodes, typical, goal)
  Score { cautious: bounds.cautious_share(reach), expected: reach.mean() }
}
