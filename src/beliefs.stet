// Weighs an episode's own readers against its pattern, for both the scores and the drops.
import ./beta { Beta }
import ./fit
import ./waiting { Tally }

// Fewer readers than this could all leave by bad luck, and on a small platform just two would
// outweigh the pattern. So it takes this many for an episode to collapse, or to be a drop.
pub const min_lost = 10

// Enough readers left, and the episode kept under half of the typical share.
fn has_collapsed(tally: Tally, typical: Beta) -> Bool {
  claim if result { tally.lost >= 10 }

  tally.lost >= min_lost and F64(tally.continued) / F64(tally.settled()) < typical.mean() / 2.0
}

// What's believed of the share who continue from this episode.
pub fn of_episode(tally: Tally, typical: Beta) -> Beta {
  // Its settled readers are added to the pattern, which is weakened only if the episode collapsed.
  claim if has_collapsed(tally, typical) {
    identical(result, Beta.of_mean(typical.mean(), 2.0).after(tally.continued, tally.lost))
  } else {
    identical(result, typical.after(tally.continued, tally.lost))
  }

  // A pattern describes episodes that work, so it says little about one that collapsed. No pattern
  // is weaker than this, so collapsing never helps an episode.
  start = if has_collapsed(tally, typical) {
    Beta.of_mean(typical.mean(), fit.min_strength)
  } else {
    typical
  }

  start.after(tally.continued, tally.lost)
}
