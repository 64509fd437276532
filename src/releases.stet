// Tells from a series' releases whether it's a newcomer, and whether it has stalled. Weeks and
// readers have no say in either.
import time { Date }
import ./counts { Episode, Series }
import ./scores { Goal }
import ./waiting { Days }

// The day on which the episode after this one came out. A day that's still to come is only a
// promise.
fn next_release(episode: Episode, as_of: Date) -> Date? {
  day = try episode.next_released
  if day.is_after(as_of) { none } else { day }
}

// Whether the episode after this one came out more than `days` days ago.
fn is_next_older(episode: Episode, as_of: Date, days: Days) -> Bool {
  next_release(episode, as_of) is some(day) and as_of.day_number() - day.day_number() > days
}

pub fn is_newcomer(series: Series, as_of: Date, new_days: Days) -> Bool {
  first = series.episodes.get(1) else return false
  next_release(first, as_of) is not none
    and not series.episodes.any((_, episode) => is_next_older(episode, as_of, new_days))
}

pub fn has_stalled(series: Series, as_of: Date, goal: Goal, stall_days: Days) -> Bool {
  series.episodes.all((number, episode) => {
    next_release(episode, as_of) is none
      or (number < goal - 1 and is_next_older(episode, as_of, stall_days))
  })
}

// The latest day among the releases, which needn't be that of the last episode.
pub fn last_day(series: Series, as_of: Date) -> Date? {
  days = series.episodes.filter_map((_, episode) => next_release(episode, as_of))
  days.max_by(day => day.day_number())
}
