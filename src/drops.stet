// Finds the episodes where unusually many readers leave.
import ./beliefs
import ./beta { Beta }
import ./counts { EpisodeNumber }
import ./genres { Pattern }
import ./waiting { Evidence, TalliedEpisode, Tally }

// A large audience makes even a trivial difference certain, so a drop needs over this many times
// the odds of leaving of whatever it's compared with. It's measured in odds because a share can't
// double where most readers already leave.
const unusual_odds = 2

// A platform has thousands of episodes, so this is stricter than the scores' confidence.
const confidence = 0.99

// The episodes from here on share one pattern, though a series goes on losing fewer readers as it
// ages. So each is also compared with this many of its own, just before it.
const first_compared = 20
const episodes_compared = 5

pub data Drop {
  series: Text,
  episode: EpisodeNumber,
  readers: Int,  // This counts only those whose wait has ended.
  lost: Int,
  typical_loss: F64,
}

fn is_unusual(tally: Tally, typical: Beta) -> Bool {
  claim before Beta.after(_, continued, lost) {
    continued == tally.continued and lost == tally.lost
  }

  claim before beliefs.of_episode(given, pattern) { given == tally and identical(pattern, typical) }

  if tally.lost < beliefs.min_lost { return false }
  unusually_few_continue = typical.kept / (typical.kept + F64(unusual_odds) * typical.lost)
  belief = beliefs.of_episode(tally, typical)
  1.0 - belief.chance_above(unusually_few_continue) >= confidence
}

spec fn five_before(episode: TalliedEpisode, episodes: [TalliedEpisode]) -> [TalliedEpisode] {
  episodes.filter(other => episode.number - 5 <= other.number < episode.number)
}

// From episode 20 on, it has over twice the odds of leaving of the five before it, if those have
// any settled readers.
spec fn is_sudden_among(episode: TalliedEpisode, episodes: [TalliedEpisode]) -> Bool {
  continued = five_before(episode, episodes).sum(other => other.tally.continued)
  lost = five_before(episode, episodes).sum(other => other.tally.lost)
  episode.number < 20
    or continued + lost == 0
    or episode.tally.lost * continued > 2 * lost * episode.tally.continued
}

fn is_sudden(episode: TalliedEpisode, in_order: [TalliedEpisode]) -> Bool {
  proved require every i in 1..in_order.size { in_order[i - 1].number <= in_order[i].number }

  claim result == is_sudden_among(episode, in_order)

  if episode.number < first_compared { return true }
  from = in_order.partition_point(other => other.number < episode.number - episodes_compared)
  to = in_order.partition_point(other => other.number < episode.number)
  recent = in_order[from..to]
  continued = recent.sum(other => other.tally.continued)
  lost = recent.sum(other => other.tally.lost)

  // The slice has the five before it, and nothing else.
  prove five_before(episode, recent) == recent
  prove five_before(episode, in_order) == recent

  // The odds are multiplied out, which is exact, and still works where nobody continued.
  continued + lost == 0
    or i128(episode.tally.lost) * continued > unusual_odds * i128(lost) * episode.tally.continued
}

// The drop has the counts of one of this series' episodes, which lost at least ten readers.
pub spec fn is_drop_of(drop: Drop, series: Evidence) -> Bool {
  drop.series == series.name and drop.lost >= 10 and any episode in series.episodes {
    episode.number == drop.episode
      and drop.lost == episode.tally.lost
      and drop.readers == episode.tally.continued + episode.tally.lost
  }
}

// This looks at every episode, including those past the ones that are scored.
pub fn find(series: Evidence, pattern: Pattern) -> List<Drop> {
  require every i in 1..series.episodes.size {
    series.episodes[i - 1].number <= series.episodes[i].number
  }

  // An episode is never blamed for a handful of readers, or for those who are still waiting.
  claim every drop in result { is_drop_of(drop, series) }

  // Each episode is judged against the pattern for its own number, and is listed if it's unusual
  // and sudden.
  claim every episode in series.episodes {
    any is_unusual(tally, typical) returned flagged {
      tally == episode.tally
        and identical(typical, pattern.at_episode(episode.number))
        and (not flagged
          or not is_sudden_among(episode, series.episodes)
          or result.any(drop => drop.episode == episode.number))
    }
  }

  // No other episode is listed.
  claim every drop in result {
    any is_unusual(tally, typical) returned true {
      tally.lost == drop.lost
        and tally.continued + tally.lost == drop.readers
        and identical(typical, pattern.at_episode(drop.episode))
    }
  }

  claim every drop in result {
    any episode in series.episodes {
      episode.number == drop.episode and is_sudden_among(episode, series.episodes)
    }
  }

  var found = List<Drop>()
  for episode in series.episodes {
    typical = pattern.at_episode(episode.number)
    if is_unusual(episode.tally, typical) and is_sudden(episode, series.episodes) {
      found.push(Drop {
        series: series.name,
        episode: episode.number,
        readers: episode.tally.settled(),
        lost: episode.tally.lost,
        typical_loss: typical.lost / typical.strength(),
      })
    }
  }

  found
}
