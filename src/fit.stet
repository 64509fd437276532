// Learns what's typical of a group of episodes: the share of readers who continue, and how much
// that varies from one episode to another. It maximizes a beta-binomial likelihood, with a pull
// toward a broader pattern so that a small group can't give a wild answer.
import ./beta { Beta }
import ./waiting { Tally }

// A candidate pattern, on scales where a step means about as much anywhere.
data Point { log_odds: F64, log_strength: F64 }

fn Point.of(pattern: Beta) -> Point {
  Point { log_odds: (pattern.kept / pattern.lost).ln(), log_strength: pattern.strength().ln() }
}

fn Point.pattern(self) -> Beta {
  Beta.of_mean(1.0 / (1.0 + (-@log_odds).exp()), @log_strength.exp())
}

// A pattern is always worth a couple of readers, so one lucky reader never looks certain, and never
// worth so many that a series with a real audience can't stand out from it.
pub const min_strength = 2.0
const max_strength = 100.0

// Even if nobody has ever left, about one reader in 8,000 is expected to, and likewise for staying.
const max_log_odds = 9.0

fn Point.moved(self, odds_by: F64, strength_by: F64) -> Point {
  Point {
    log_odds: (@log_odds + odds_by).clamp(-max_log_odds, max_log_odds),
    log_strength: (@log_strength + strength_by).clamp(min_strength.ln(), max_strength.ln()),
  }
}

// Some number of episodes that had the same result.
data Outcome { continued: Size, lost: Size, episodes: Int }

spec fn has_outcome(tally: Tally, outcome: Outcome) -> Bool {
  tally.continued == outcome.continued and tally.lost == outcome.lost
}

// Small audiences often give the same result, so merging them saves work. Sorting them fixes the
// order in which floats are added, which would otherwise depend on the order of the input.
fn outcomes_of(tallies: [Tally]) -> List<Outcome> {
  // Each episode with a settled reader is counted once, and its waiting readers aren't counted.
  claim every outcome in result {
    outcome.episodes > 0 and outcome.episodes == tallies.count(tally => has_outcome(tally, outcome))
  }

  claim every tally in tallies {
    result.count(outcome => has_outcome(tally, outcome)) == Int(tally.continued + tally.lost > 0)
  }

  var episodes = Map<(Size, Size), Int>()
  for at, tally in tallies {
    invariant every key: (Size, Size) {
      alike = tallies[..at].count(other => other.continued == key.0 and other.lost == key.1)
      if alike > 0 and key.0 + key.1 > 0 {
        episodes.get(key) is some(n) and n == alike
      } else {
        not episodes.has(key)
      }
    }

    if tally.settled() > 0 { episodes.increment((tally.continued, tally.lost)) }
  }

  episodes
    .map(((continued, lost), count) => Outcome { continued, lost, episodes: count })
    .sorted_by(outcome => (outcome.continued, outcome.lost))
}

// The logarithm of the outcomes' probability under this pattern, less a constant.
fn log_likelihood(pattern: Beta, outcomes: [Outcome]) -> F64 {
  claim before Beta.after(_, continued, lost) {
    outcomes.any(outcome => continued == outcome.continued and lost == outcome.lost)
  }

  before = beta.log_betas([pattern])[0]
  after = beta.log_betas(outcomes.map(outcome => pattern.after(outcome.continued, outcome.lost)))
  var total = 0.0
  for at, outcome in outcomes { total += F64(outcome.episodes) * (after[at] - before) }
  total
}

// Before any evidence, a group's mean is thought to be like one episode of the broader pattern, and
// its strength to be within about a factor of e of that pattern's. The pull on the mean has the
// weight of at most `max_pull` readers.
fn log_prior(point: Point, broader: Beta, max_pull: F64) -> F64 {
  min(1.0, max_pull / broader.strength()) * broader.log_weight(point.pattern().mean())
    - (point.log_strength - broader.strength().ln()).powi(2) / 2.0
}

// Climbs along each axis while that helps, and then halves its step, down to about a thousandth.
fn climb(start: Point, height: fn(Point) -> F64) -> Point {
  var best = start, best_height = height(start), step = 1.0
  while step > 0.0005 {
    var has_moved = false
    for (odds_by, strength_by) in [(step, 0.0), (-step, 0.0), (0.0, step), (0.0, -step)] {
      candidate = best.moved(odds_by, strength_by)
      candidate_height = height(candidate)
      if candidate_height > best_height {
        best = candidate
        best_height = candidate_height
        has_moved = true
      }
    }

    if not has_moved { step /= 2.0 }
  }

  best
}

// Returns a pattern that explains these episodes better than any near it, or the broader one if
// nobody's wait has ended on any of them. Episodes that are far from a strong broader pattern can
// give two such peaks, and this needn't find the higher.
pub fn pattern(tallies: [Tally], broader: Beta, max_pull: F64 = F64.infinity()) -> Beta {
  // Every candidate is weighed against the outcomes of all these episodes.
  claim before log_likelihood(_, weighed) {
    any outcomes_of(given) returned found { given == tallies and weighed == found }
  }

  outcomes = outcomes_of(tallies)
  if outcomes.is_empty() { return broader }

  best = climb(Point.of(broader), point => {
    log_likelihood(point.pattern(), outcomes) + log_prior(point, broader, max_pull)
  })

  best.pattern()
}
