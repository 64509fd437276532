// Weighs an episode's own readers against its pattern, for both the scores and the drops.
import ./beta { Beta }
import ./waiting { Tally }

// Fewer readers than this could all leave by bad luck.
const min_lost = 10

// A pattern describes episodes that work, so it says little about a broken one. No pattern is
// weaker than this, so becoming broken never helps an episode.
const strength_if_broken = 2.0

fn is_broken(tally: Tally, typical: Beta) -> Bool {
  claim if result { tally.lost >= 10 }

  tally.lost >= min_lost and F64(tally.continued) / F64(tally.settled()) < typical.mean() / 2.0
}

// What's believed of the share who continue from this episode.
pub fn of_episode(tally: Tally, typical: Beta) -> Beta {
  // Its settled readers are added to the pattern, which is weakened only if the episode is broken.
  claim if is_broken(tally, typical) {
    identical(result, Beta.of_mean(typical.mean(), 2.0).after(tally.continued, tally.lost))
  } else {
    identical(result, typical.after(tally.continued, tally.lost))
  }

  start = if is_broken(tally, typical) {
    Beta.of_mean(typical.mean(), strength_if_broken)
  } else {
    typical
  }

  start.after(tally.continued, tally.lost)
}
