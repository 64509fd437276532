// Decides which readers have had their time to continue, and adds those up.
import time { Date }
import ./counts { Cohort, Episode, EpisodeNumber, Series }

pub type Days = Int where it >= 0

// The day on which the counts were taken, and how long a reader has to continue.
pub data Cutoff { as_of: Date, wait_days: Days }

// What's known of the readers who started an episode.
pub data Tally { continued: Size = 0, lost: Size = 0, waiting: Size = 0 }

// The readers whose wait has ended, and who are therefore evidence.
pub fn Tally.settled(self) -> Int { @continued + @lost }

// Whether a reader who started an episode on this day could still continue in time. Counts that
// were taken on the last day of the wait may have missed some of that day.
spec fn still_has_time(start_day: Int, next_released: Date?, cutoff: Cutoff) -> Bool {
  released = next_released else return true
  today = cutoff.as_of.day_number()
  today <= start_day + cutoff.wait_days or today <= released.day_number() + cutoff.wait_days
}

spec fn anyone_has_time(week: Date, next_released: Date?, cutoff: Cutoff) -> Bool {
  any day in 0..7 {
    still_has_time(week.day_number() + day, next_released, cutoff)
  }
}

fn has_wait_ended(week: Date, next_released: Date?, cutoff: Cutoff) -> Bool {
  claim result == not anyone_has_time(week, next_released, cutoff)

  released = next_released else return false
  wait_began = max(week.day_number() + 6, released.day_number())
  cutoff.as_of.day_number() - wait_began > cutoff.wait_days
}

spec fn settled_cohorts(episode: Episode, cutoff: Cutoff) -> [Cohort] {
  episode.cohorts.filter(cohort => not anyone_has_time(cohort.week, episode.next_released, cutoff))
}

pub spec fn has_settled_reader(episode: Episode, cutoff: Cutoff) -> Bool {
  opaque
  any cohort in episode.cohorts {
    cohort.started > 0 and not anyone_has_time(cohort.week, episode.next_released, cutoff)
  }
}

// A week that's still waiting is set aside whole. Its early continuers would otherwise make every
// new episode look perfect.
pub fn tally(episode: Episode, cutoff: Cutoff) -> Tally {
  claim result.lost == settled_cohorts(episode, cutoff).sum(c => c.started - c.continued)
  claim result.continued == settled_cohorts(episode, cutoff).sum(c => c.continued)
  claim (result.continued + result.lost > 0) == has_settled_reader(episode, cutoff)

  // Every reader is counted once.
  claim result.continued + result.lost + result.waiting == episode.cohorts.sum(c => c.started)

  // Nobody is lost for not reading an episode that isn't out, or has only just come out.
  claim if result.lost > 0 {
    episode.next_released is some(released)
      and cutoff.as_of.day_number() - released.day_number() > cutoff.wait_days
  }

  var total = Tally {}
  for cohort in episode.cohorts {
    if has_wait_ended(cohort.week, episode.next_released, cutoff) {
      total.continued += cohort.continued
      total.lost += cohort.started - cohort.continued
    } else {
      total.waiting += cohort.started
    }
  }

  total
}

// A series as the statistics see it, with its episodes in order.
pub data Evidence { name: Text, genre: Text, episodes: List<TalliedEpisode> }

pub data TalliedEpisode { number: EpisodeNumber, tally: Tally }

pub fn evidence(name: Str, series: Series, cutoff: Cutoff) -> Evidence {
  claim result.name == name
  claim every number, episode in series.episodes {
    any tallied in result.episodes {
      tallied.number == number
        and (tallied.tally.settled() > 0) == has_settled_reader(episode, cutoff)
    }
  }

  claim every tallied in result.episodes {
    series.episodes.get(tallied.number) is some(episode)
      and (tallied.tally.settled() > 0) == has_settled_reader(episode, cutoff)
  }

  episodes = series.episodes.map((number, episode) => TalliedEpisode {
    number,
    tally: tally(episode, cutoff),
  })

  Evidence { name, genre: series.genre, episodes: episodes.sorted_by(episode => episode.number) }
}
