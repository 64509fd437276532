import random
import ./genres { Standards }
import ./handfuls
import ./samples
import ./waiting { Evidence }

const possible_goals: List<Goal> = [2, 3, 4, 6, 10]

// The score as the chart shows it, with a handful's held down.
fn on_chart(series: Evidence, typical: Pattern, goal: Goal) -> Score {
  var patterns = Map<Text, Standards>()
  patterns[series.genre] = Standards { for_scores: typical, for_drops: typical }
  ceilings = handfuls.ceilings([series], patterns, goal)
  handfuls.held_down(score(series.episodes, typical, goal), series, ceilings)
}

fn cautious(counts: [(Int, Int)], goal: Goal = 10) -> Int {
  on_chart(samples.series("Moth", "comedy", counts), samples.typical(), goal).cautious
}

test "a huge audience is scored by its own counts, up to the goal" {
  counts = List.filled(9, (10_000_000_000, 9_000_000_000))
  found = on_chart(samples.series("Moth", "comedy", counts + [(5000, 0)]), samples.typical(), 10)
  expect found.cautious == 387  // 0.9^9 is 0.38742.
  expect found.expected.is_near(0.38742, 1e-5)
}

test "the best and worst possible counts have scores" {
  goal = each(possible_goals)
  expect cautious(List.filled(9, (10_000_000_000, 10_000_000_000)), goal) == 999
  expect cautious(List.filled(9, (10_000_000_000, 0)), goal) == 0
}

test "a handful of lucky readers doesn't beat a large audience that stays" {
  proven = [(5000, 3500), (3500, 2975), (2975, 2740)]
  expect cautious(List.filled(9, (5, 5))) < cautious(proven)
}

test "the same good shares score higher with more readers behind them" {
  found = [10, 100, 1000].map(n => cautious([(n, n * 8 / 10), (n, n * 9 / 10)]))
  expect found[0] < found[1] < found[2]
}

test "a good newcomer beats an ordinary veteran" {
  veteran = [60, 80, 90, 94, 94, 96, 96, 96, 96].map(percent => (100_000, 1000 * percent))
  expect cautious([(150, 120), (120, 108)]) > cautious(veteran)
}

test "five readers can't lift a score, however many leave beside them, but six can" {
  goal = each(possible_goals)
  unread = cautious([], goal)
  expect cautious(List.filled(9, (5, 5)), goal) == unread
  expect cautious([(6, 5)], goal) == unread
  expect cautious([(5, 1)], goal) < unread
  expect cautious([(6, 6)], goal) > unread
}

test "waiting readers, and those past episode 9, don't let five lift a score" {
  var series = samples.series("Moth", "comedy", List.filled(9, (5, 5)) + [(500, 500)])
  for edit episode in series.episodes { episode.tally.waiting = 500 }
  expect on_chart(series, samples.typical(), 10).cautious == cautious([])
}

type Sample = List<(u8, u8)> where 1 <= it.size <= 9

test "a reader who stays never scores lower than one who leaves" (sample: Sample, pick: u8) {
  var counts = sample.map(((continued, lost)) => (Int(continued) + lost, Int(continued)))
  at = Int(pick) % counts.size
  counts[at].0 += 1
  if_left = cautious(counts)
  counts[at].1 += 1
  expect cautious(counts) >= if_left
}

// Draws a pattern whose groups are alike, as they are when each starts from the one before. It's
// often as weak as a small platform's.
fn any_pattern(edit rng: random.Rng) -> Pattern {
  log_odds = 8.0 * rng.float()
  log_range = F64([1, 3, 500][rng.below(3)]).ln()
  groups = List.filled_by(7, _ => {
    mean = 1.0 / (1.0 + (rng.float() * 2.0 - 1.0 - log_odds).exp())
    Beta.of_mean(mean, 2.0 * (log_range * rng.float()).exp())
  })

  Pattern { groups }
}

// Draws a series with up to nine episodes, at which few readers have left.
fn any_counts(edit rng: random.Rng) -> List<(Int, Int)> {
  audience = [3, 30, 1000, 100_000][rng.below(4)]
  most_lost = audience / [3, 100, 100_000][rng.below(3)]
  List.filled_by([1, 1, 2, 5, 9][rng.below(5)], _ => {
    (audience, audience - rng.below(most_lost + 1))
  })
}

// The scores as one episode goes from worst to best: with ever fewer extra readers who leave, and
// then with ever more who stay.
fn ladder_of_scores(
  take counts: List<(Int, Int)>,
  at: Int,
  typical: Pattern,
  goal: Goal,
) -> List<Int> {
  (started, continued) = counts[at]
  crowds = [0, 1, started / 100, started / 10, started, 10 * started].sorted()
  rungs = crowds.reversed().map(crowd => (started + crowd, continued))
    + crowds.map(crowd => (started + crowd, continued + crowd))
  var found = List<Int>()
  for rung in rungs {
    counts[at] = rung
    found.push(on_chart(samples.series("Moth", "comedy", counts), typical, goal).cautious)
  }

  found
}

test "under any pattern, staying never lowers a score, and leaving never raises it" (seed: u16) {
  set_time_limit(120s)
  var rng = random.new(seed)
  for _ in 0..10 {
    typical = any_pattern(edit rng)
    counts = any_counts(edit rng)
    at = rng.below(counts.size)
    for goal in [10, possible_goals[rng.below(4)]] {
      found = ladder_of_scores(counts, at % (goal - 1), typical, goal)
      expect found == found.sorted()
    }
  }
}

// The counts lie on both sides of five who continued, ten who left and half of the typical share.
test "one reader never moves a score the wrong way, even across a threshold" (seed: u16) {
  set_time_limit(120s)
  var rng = random.new(seed)
  typical = Pattern {
    groups: List.filled_by(7, _ => {
      Beta.of_mean(F64(1 + rng.below(999)) / 1000.0, [2.0, 3.0, 20.0, 100.0][rng.below(4)])
    }),
  }

  goal = [2, 2, 3, 4, 10][rng.below(5)]
  var counts = List.filled(goal - 1, [(0, 0), (5, 5), (1000, 990)][rng.below(3)])
  at = rng.below(goal - 1)
  for continued in [rng.below(5), 5, 6 + rng.below(20)] {
    // With one more than this leaving, the episode keeps under half of the typical share.
    at_half = F64(continued) * (2.0 / typical.at_episode(at + 1).mean() - 1.0)
    for lost in [0, 9, 10, at_half.floor().to_int() else panic("it's small")] {
      var found = List<Int>()
      for (stay, leave) in [
        (continued, lost + 1),
        (continued, lost),
        (continued + 1, lost),
        (continued + 1, lost + 1),
      ] {
        counts[at] = (stay + leave, stay)
        scored = on_chart(samples.series("Moth", "comedy", counts), typical, goal)
        expect F64(scored.cautious) / 1000.0 <= scored.expected
        found.push(scored.cautious)
      }

      expect found[0] <= found[1] <= found[2]
      expect found[0] <= found[3] <= found[2]
    }
  }
}

test "under any pattern, a score is never above the best guess" (seed: u16) {
  set_time_limit(120s)
  var rng = random.new(seed)
  for _ in 0..50 {
    typical = any_pattern(edit rng)
    series = samples.series("Moth", "comedy", any_counts(edit rng))
    for goal in [10, possible_goals[rng.below(4)]] {
      found = on_chart(series, typical, goal)
      expect F64(found.cautious) / 1000.0 <= found.expected
    }
  }
}
