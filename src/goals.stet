// Chooses the episode that a chart's scores go up to. It's episode 10 once the platform has
// evidence that far.
import ./genres { group_of }
import ./waiting { Evidence, TalliedEpisode }

pub const max_goal = 10

// The episode that readers have to reach. Every series on a chart has the same one, so being short
// or long is no advantage.
pub type Goal = Int where 2 <= it <= max_goal

// Whether this is one of episodes 1 to 9, and some reader's wait on it has ended.
pub fn is_measured(episode: TalliedEpisode) -> Bool {
  episode.number < max_goal and episode.tally.settled() > 0
}

pub fn has_evidence(series: Evidence) -> Bool { series.episodes.any(is_measured) }

// Some series has a reader whose wait has ended, on an episode from the first to the last.
spec fn is_reached(all_series: [Evidence], first: Int, last: Int) -> Bool {
  any series in all_series {
    any e in series.episodes {
      first <= e.number <= last and e.tally.continued + e.tally.lost > 0
    }
  }
}

// The episode after the last group that has evidence. A later group would only repeat that one's
// losses, until every score was near zero.
pub fn goal_of(all_series: [Evidence]) -> Goal {
  claim result
    == if is_reached(all_series, 6, 9) {
      10
    } else if is_reached(all_series, 4, 5) {
      6
    } else if is_reached(all_series, 3, 3) {
      4
    } else if is_reached(all_series, 2, 2) {
      3
    } else if is_reached(all_series, 1, 1) {
      2
    } else {
      10
    }

  // No settled reader of episodes 1 to 9 is left out of a score.
  claim not is_reached(all_series, result, 9)

  measured = all_series.flat_map(series => series.episodes.filter(is_measured))
  furthest = measured.map(episode => episode.number).max() else return max_goal
  var goal = furthest + 1
  while group_of(goal) == group_of(furthest) { goal += 1 }
  goal
}
