// A handful of readers can lower a score, but can't lift it above that of a series of the same
// genre with no evidence.
import ./bounds { Thousandths }
import ./genres { Pattern, Standards }
import ./goals { Goal }
import ./scores { Score }
import ./waiting { Evidence }

// Up to this many readers may all stay by luck, or because they're the author's friends.
const handful = 5

// It has evidence, but no more than five continued from any of episodes 1 to 9.
pub spec fn has_only_five(series: Evidence) -> Bool {
  any e in series.episodes { e.number <= 9 and e.tally.continued + e.tally.lost > 0 }
    and every e in series.episodes { e.number > 9 or e.tally.continued <= 5 }
}

// Only those who continued are counted, or a sixth reader could raise a score by leaving.
fn has_only_handful(series: Evidence) -> Bool {
  claim result == has_only_five(series)

  goals.has_evidence(series)
    and not series.episodes.any(e => goals.is_measured(e) and e.tally.continued > handful)
}

// This is the score that no evidence was given, under this pattern and for this goal.
pub spec fn is_ceiling(ceiling: Int, typical: Pattern, goal: Goal) -> Bool {
  any scores.score(episodes, pattern, asked) returned unread {
    episodes.is_empty()
      and identical(pattern, typical)
      and asked == goal
      and ceiling == unread.cautious
  }
}

// The most that a handful can score in each genre. Scoring is slow, so this is worked out just once
// for a genre, and only if one of its series needs it.
pub fn ceilings(
  all_series: [Evidence],
  patterns: Map<Text, Standards>,
  goal: Goal,
) -> Map<Text, Thousandths> {
  claim every series in all_series {
    if has_only_five(series) { result.has(series.genre) }
  }

  claim every genre, ceiling in result {
    patterns.get(genre) is some(standards) and is_ceiling(ceiling, standards.for_scores, goal)
  }

  var found = Map<Text, Thousandths>()
  for series in all_series {
    if has_only_handful(series) and not found.has(series.genre) {
      found[series.genre] = scores.score([], patterns[series.genre].for_scores, goal).cautious
    }
  }

  found
}

// Holds a handful's score down to its genre's ceiling. Any other score stays as it is.
pub fn held_down(own: Score, series: Evidence, by_genre: Map<Text, Thousandths>) -> Score {
  claim identical(result.expected, own.expected)
  claim if has_only_five(series) {
    by_genre.get(series.genre) is some(ceiling) and result.cautious == min(own.cautious, ceiling)
  } else {
    result.cautious == own.cautious
  }

  if not has_only_handful(series) { return own }
  Score { ..own, cautious: min(own.cautious, by_genre[series.genre]) }
}
