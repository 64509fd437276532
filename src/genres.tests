import random
import ./samples

test group_of {
  1    => :first
  2    => :second
  3    => :third
  4    => :early
  5    => :early
  6    => :middle
  9    => :middle
  10   => :late
  19   => :late
  20   => :ongoing
  9999 => :ongoing
}

fn two_genres() -> List<Evidence> {
  samples.genre("comedy", [50, 80, 90]) + samples.genre("mystery", [70, 75, 95])
}

test "each genre gets its own pattern" {
  patterns = learn(two_genres())
  for (genre, shares) in [("comedy", [0.5, 0.8, 0.9]), ("mystery", [0.7, 0.75, 0.95])] {
    for at, share in shares {
      expect patterns[genre].for_scores.at_episode(at + 1).mean().is_near(share, 0.01)
    }
  }
}

test "a genre uses the platform's pattern until three of its series are well read" {
  lucky = samples.series("Lucky", "western", [(50, 50)])
  unread = samples.series("Unread", "western", [(0, 0)])
  too_few = two_genres() + [lucky, lucky, unread]
  expect learn(too_few)["western"].for_scores == learn_platform(too_few)
  expect learn(too_few + [lucky])["western"].for_scores.at_episode(1).mean() > 0.8
}

test "episodes that no series has reached take the last pattern that was learned" {
  platform = learn_platform(two_genres())
  expect platform.at_episode(3).mean().is_near(0.925, 0.01)
  expect platform.at_episode(each(4, 9, 500)) == platform.at_episode(3)
}

test "one series with three well-read episodes in a group doesn't give its genre a pattern" {
  lucky = samples.series("Lucky", "western", List.filled(9, (50, 50)))
  all_series = two_genres() + [lucky]
  expect learn(all_series)["western"].for_scores == learn_platform(all_series)
}

test "however alike the series, each group's pattern is what their readers did" (seed: u16) {
  set_time_limit(120s)
  var rng = random.new(seed)
  percents = List.filled_by(3, _ => 30 + rng.below(66))

  // The series are spread evenly around each share, by up to this many readers in a thousand.
  spread = [0, 2, 10, 20][rng.below(4)]
  all_series = List.filled_by(5 * (2 + rng.below(5)), at => {
    counts = percents.map(percent => (10_000, 100 * percent + 5 * spread * (at % 5 - 2)))
    samples.series("{at}", "genre {at}", counts)
  })

  platform = learn_platform(all_series)
  for at, percent in percents {
    // A pattern of 100 readers fits alike episodes best a hundredth of the way toward 50%. Each
    // series counts for those 100, against the 10 with which the group before pulls.
    drift = F64(50 - percent) / 100.0
    pull = if at == 0 { 0.0 } else { F64(percents[at - 1] - percent) / F64(10 * all_series.size) }
    expect platform.at_episode(at + 1).mean().is_near((F64(percent) + drift + pull) / 100.0, 0.005)
  }
}

test "each group counts its own well-read series before it sets the standard for drops" {
  // Six westerns are well read in episode 1, but only five in episode 2, and in episodes 4 and 5.
  long = samples.series("Long", "western", [(50, 20), (20, 10), (0, 0), (20, 10), (20, 10)])
  short = samples.series("Short", "western", [(20, 8), (19, 9)])
  all_series = two_genres() + List.filled(5, long) + [short]
  western = learn(all_series)["western"]
  platform = learn_platform(all_series)
  for number in [1, 2, 4] {
    own = western.for_scores.at_episode(number)
    expect own != platform.at_episode(number)
    expect western.for_drops.at_episode(number)
      == if number == 1 { own } else { platform.at_episode(number) }
  }
}

test "an outlier that's left out of the fit still counts toward three and six" {
  sound = samples.series("Sound", "western", [(1000, 800)])
  outlier = samples.series("Outlier", "western", [(1000, 0)])
  three = learn(two_genres() + [sound, sound, outlier])["western"]
  expect three.for_scores.at_episode(1).mean() > 0.7
  expect three.for_drops.at_episode(1).mean() < 0.7

  six = learn(two_genres() + List.filled(5, sound) + [outlier])["western"]
  expect six.for_drops.at_episode(1) == six.for_scores.at_episode(1)
}

test "where nothing is well read, no episode is left out of the fit" {
  sound = samples.series("Sound", "western", [(19, 15)])
  dead = samples.series("Dead", "western", [(19, 0)])
  expect learn_platform([sound, sound, dead]).at_episode(1).mean() < 0.6
}
