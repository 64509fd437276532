// Tells from a series' releases whether it's a newcomer, and whether it has stalled. Weeks and
// readers have no say in either.
import time { Date }
import ./counts { Episode, Series }
import ./goals { Goal }
import ./waiting { Days }

// How many days before `as_of` the next episode came out, or none if it hadn't by then.
spec fn age_of_next(episode: Episode, as_of: Date) -> Int? {
  day = try episode.next_released
  age = as_of.day_number() - day.day_number()
  if age < 0 { none } else { age }
}

// It has a release of episode 2, and none of its releases is more than `new_days` old.
pub spec fn is_new(series: Series, as_of: Date, new_days: Int) -> Bool {
  opaque
  any number, episode in series.episodes {
    number + 1 == 2 and age_of_next(episode, as_of) is not none
  }
    and every _, episode in series.episodes {
      if age_of_next(episode, as_of) is some(age) { age <= new_days }
    }
}

// Each of its releases is of an episode before the goal, and is more than `stall_days` old.
pub spec fn is_stalled(series: Series, as_of: Date, goal: Int, stall_days: Int) -> Bool {
  opaque
  every number, episode in series.episodes {
    if age_of_next(episode, as_of) is some(age) { number + 1 < goal and age > stall_days }
  }
}

// One of its releases was on this day, and none was later.
pub spec fn is_last_day(day: Date, series: Series, as_of: Date) -> Bool {
  opaque
  any _, episode in series.episodes {
    episode.next_released == day and age_of_next(episode, as_of) is not none
  }
    and every _, episode in series.episodes {
      if age_of_next(episode, as_of) is some(age) { age >= as_of.day_number() - day.day_number() }
    }
}

// The day on which the episode after this one came out. A day that's still to come is only a
// promise.
fn next_release(episode: Episode, as_of: Date) -> Date? {
  day = try episode.next_released
  if day.is_after(as_of) { none } else { day }
}

// Whether the episode after this one came out more than `days` days ago.
fn is_next_older(episode: Episode, as_of: Date, days: Days) -> Bool {
  next_release(episode, as_of) is some(day) and as_of.day_number() - day.day_number() > days
}

pub fn is_newcomer(series: Series, as_of: Date, new_days: Days) -> Bool {
  claim result == is_new(series, as_of, new_days)

  first = series.episodes.get(1) else return false
  next_release(first, as_of) is not none
    and not series.episodes.any((_, episode) => is_next_older(episode, as_of, new_days))
}

pub fn has_stalled(series: Series, as_of: Date, goal: Goal, stall_days: Days) -> Bool {
  claim result == is_stalled(series, as_of, goal, stall_days)

  series.episodes.all((number, episode) => {
    next_release(episode, as_of) is none
      or (number < goal - 1 and is_next_older(episode, as_of, stall_days))
  })
}

// The latest day among the releases, which needn't be that of the last episode.
pub fn last_day(series: Series, as_of: Date) -> Date? {
  claim if result is some(day) { is_last_day(day, series, as_of) }
  claim (result is none)
    == every _, episode in series.episodes { age_of_next(episode, as_of) is none }

  days = series.episodes.filter_map((_, episode) => next_release(episode, as_of))
  days.max_by(day => day.day_number())
}
