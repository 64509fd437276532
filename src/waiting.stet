// Decides which readers have had their time to continue, and adds those up.
import time { Date }
import ./counts { Cohort, Episode, EpisodeNumber, Series }

pub type Days = Int where it >= 0

// The day on which the counts were taken, and how long a reader has to continue.
pub data Cutoff { as_of: Date, wait_days: Days }

// What's known of the readers who started an episode.
pub data Tally { continued: Size = 0, lost: Size = 0, waiting: Size = 0 }

// The readers whose wait has ended, and who are therefore evidence.
pub fn Tally.settled(self) -> Int { @continued + @lost }

// Whether a reader who started an episode on this day could still continue in time. Counts that
// were taken on the last day of the wait may have missed some of that day.
spec fn still_has_time(start_day: Int, next_released: Date?, cutoff: Cutoff) -> Bool {
  released = next_released else return true
  today = cutoff.as_of.day_number()
  today <= start_day + cutoff.wait_days or today <= released.day_number() + cutoff.wait_days
}

spec fn anyone_has_time(week: Date, next_released: Date?, cutoff: Cutoff) -> Bool {
  any day in 0..7 {
    still_has_time(week.day_number() + day, next_released, cutoff)
  }
}

fn has_wait_ended(week: Date, next_released: Date?, cutoff: Cutoff) -> Bool {
  claim result == not anyone_has_time(week, next_released, cutoff)

  released = next_released else return false
  wait_began = max(week.day_number() + 6, released.day_number())
  cutoff.as_of.day_number() - wait_began > cutoff.wait_days
}

spec fn settled_cohorts(episode: Episode, cutoff: Cutoff) -> [Cohort] {
  episode.cohorts.filter(cohort => not anyone_has_time(cohort.week, episode.next_released, cutoff))
}

// All who started the episode in the weeks in which nobody still has time.
pub spec fn settled_readers(episode: Episode, cutoff: Cutoff) -> Int {
  settled_cohorts(episode, cutoff).sum(cohort => cohort.started)
}

// Those of the settled readers who didn't continue.
pub spec fn lost_readers(episode: Episode, cutoff: Cutoff) -> Int {
  settled_cohorts(episode, cutoff).sum(cohort => cohort.started - cohort.continued)
}

pub spec fn has_settled_reader(episode: Episode, cutoff: Cutoff) -> Bool {
  opaque
  any cohort in episode.cohorts {
    cohort.started > 0 and not anyone_has_time(cohort.week, episode.next_released, cutoff)
  }
}

// A week that's still waiting is set aside whole. Its early continuers would otherwise make every
// new episode look perfect.
pub fn tally(episode: Episode, cutoff: Cutoff) -> Tally {
  claim result.lost == lost_readers(episode, cutoff)
  claim result.continued + result.lost == settled_readers(episode, cutoff)
  claim result.continued == settled_cohorts(episode, cutoff).sum(c => c.continued)
  claim (result.continued + result.lost > 0) == has_settled_reader(episode, cutoff)

  // Every reader is counted once.
  claim result.continued + result.lost + result.waiting == episode.cohorts.sum(c => c.started)

  // Nobody is lost for not reading an episode that isn't out, or has only just come out.
  claim if result.lost > 0 {
    episode.next_released is some(released)
      and cutoff.as_of.day_number() - released.day_number() > cutoff.wait_days
  }

  var total = Tally {}
  for cohort in episode.cohorts {
    if has_wait_ended(cohort.week, episode.next_released, cutoff) {
      total.continued += cohort.continued
      total.lost += cohort.started - cohort.continued
    } else {
      total.waiting += cohort.started
    }
  }

  total
}

// A series as the statistics see it, with its episodes in order.
pub data Evidence { name: Text, genre: Text, episodes: List<TalliedEpisode> }

pub data TalliedEpisode { number: EpisodeNumber, tally: Tally }

// Each of the episode's readers is in the tally once, and as waiting if their week still is.
pub spec fn is_tally_of(found: Tally, episode: Episode, cutoff: Cutoff) -> Bool {
  opaque
  found.lost == lost_readers(episode, cutoff)
    and found.continued + found.lost == settled_readers(episode, cutoff)
    and found.continued + found.lost + found.waiting == episode.cohorts.sum(c => c.started)
}

// The evidence has the series' genre, and the right tally for each of its episodes, just once.
pub spec fn is_evidence_of(found: Evidence, series: Series, cutoff: Cutoff) -> Bool {
  opaque
  found.genre == series.genre
    and every number, _ in series.episodes {
      found.episodes.count(tallied => tallied.number == number) == 1
    }
    and every tallied in found.episodes {
      series.episodes.get(tallied.number) is some(episode)
        and is_tally_of(tallied.tally, episode, cutoff)
    }
}

pub fn evidence(name: Str, series: Series, cutoff: Cutoff) -> Evidence {
  claim result.name == name
  claim is_evidence_of(result, series, cutoff)
  claim every i in 1..result.episodes.size {
    result.episodes[i - 1].number <= result.episodes[i].number
  }

  episodes = series.episodes.map((number, episode) => TalliedEpisode {
    number,
    tally: tally(episode, cutoff),
  })

  // Counting before the sort keeps the proof quick and steady.
  prove every number, _ in series.episodes {
    episodes.count(tallied => tallied.number == number) == 1
  }

  Evidence { name, genre: series.genre, episodes: episodes.sorted_by(episode => episode.number) }
}
