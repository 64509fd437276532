// Finds the episodes where unusually many readers leave.
import ./beliefs
import ./beta { Beta }
import ./counts { EpisodeNumber }
import ./genres { Pattern }
import ./waiting { Evidence, Tally }

// A large audience makes even a trivial difference certain, so a drop also has to be big. It's
// measured in odds because a share can't double where most readers already leave.
const unusual_odds = 2.0

// A platform has thousands of episodes, so this is stricter than the scores' confidence.
const confidence = 0.99

// On a small platform the pattern can be so weak that two readers would outweigh it.
const min_lost = 10

pub data Drop {
  series: Text,
  episode: EpisodeNumber,
  readers: Int,  // This counts only those whose wait has ended.
  lost: Int,
  typical_loss: F64,
}

fn is_drop(tally: Tally, typical: Beta) -> Bool {
  claim before Beta.after(_, continued, lost) {
    continued == tally.continued and lost == tally.lost
  }

  claim before beliefs.of_episode(given, pattern) { given == tally and identical(pattern, typical) }

  if tally.lost < min_lost { return false }
  unusually_few_continue = typical.kept / (typical.kept + unusual_odds * typical.lost)
  belief = beliefs.of_episode(tally, typical)
  1.0 - belief.chance_above(unusually_few_continue) >= confidence
}

// The drop has the counts of one of this series' episodes, which lost at least ten readers.
pub spec fn is_drop_of(drop: Drop, series: Evidence) -> Bool {
  drop.series == series.name and drop.lost >= 10 and any episode in series.episodes {
    episode.number == drop.episode
      and drop.lost == episode.tally.lost
      and drop.readers == episode.tally.continued + episode.tally.lost
  }
}

// This looks at every episode, including those past the ones that are scored.
pub fn find(series: Evidence, pattern: Pattern) -> List<Drop> {
  // An episode is never blamed for a handful of readers, or for those who are still waiting.
  claim every drop in result { is_drop_of(drop, series) }

  // Each episode is judged against the pattern for its own number, and is listed if it's a drop.
  claim every episode in series.episodes {
    any is_drop(tally, typical) returned flagged {
      tally == episode.tally
        and identical(typical, pattern.at_episode(episode.number))
        and (not flagged or result.any(drop => drop.episode == episode.number))
    }
  }

  // No other episode is listed.
  claim every drop in result {
    any is_drop(tally, typical) returned true {
      tally.lost == drop.lost
        and tally.continued + tally.lost == drop.readers
        and identical(typical, pattern.at_episode(drop.episode))
    }
  }

  var found = List<Drop>()
  for episode in series.episodes {
    typical = pattern.at_episode(episode.number)
    if is_drop(episode.tally, typical) {
      found.push(Drop {
        series: series.name,
        episode: episode.number,
        readers: episode.tally.settled(),
        lost: episode.tally.lost,
        typical_loss: typical.lost / typical.strength(),
      })
    }
  }

  found
}
