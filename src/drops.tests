import ./genres
import ./samples

fn flagged(counts: [(Int, Int)]) -> List<Int> {
  find(samples.series("Moth", "comedy", counts), samples.typical()).map(drop => drop.episode)
}

test "a drop is reported with its counts and what's typical" {
  series = samples.series("Moth", "comedy", [(1000, 600), (600, 480), (480, 240), (240, 225)])
  expect find(series, samples.typical())
    == [Drop { series: "Moth", episode: 3, readers: 480, lost: 240, typical_loss: 0.1 }]
}

test "a loss that's normal for a first episode is a drop in a later one" {
  expect flagged([(1000, 600), (1000, 600), (1000, 600)]) == [2, 3]
}

test "episodes past the scored ones are looked at too" {
  expect flagged(List.filled(29, (1000, 970)) + [(1000, 800)]) == [30]
}

test "a handful of unlucky readers doesn't get an episode flagged" {
  expect flagged(List.filled(30, (4, 0))) == []
}

test "it takes ten readers leaving, even where the genre's pattern is weak" {
  weak = Beta.of_mean(0.99, 2.0)
  expect not is_unusual(Tally { lost: each(2, 9) }, weak)
  expect is_unusual(Tally { lost: 10 }, weak)
}

test "the model has to be 99% sure" {
  // From an even chance, the doubt after n readers have all left is (2/3)^(n + 1).
  even = Beta { kept: 1.0, lost: 1.0 }
  expect not is_unusual(Tally { lost: 10 }, even)  // 1.16%
  expect is_unusual(Tally { lost: 11 }, even)      // 0.77%
}

test "a huge audience has to leave at twice the typical odds" {
  // Typically 2 leave the first episode for every 3 who stay, so the line is at 4 for every 3.
  expect flagged([(7_000_000, 3_010_000)]) == []
  expect flagged([(7_000_000, 2_990_000)]) == [1]
}

test "readers who are still waiting make no drop" {
  expect not is_unusual(Tally { waiting: 1_000_000 }, Beta { kept: 1.9, lost: 0.1 })
}

test "a drop's readers leave out those who are still waiting" {
  var series = samples.series("Moth", "comedy", [(1000, 100)])
  series.episodes[0].tally.waiting = 5000
  expect find(series, samples.typical()).map(drop => (drop.readers, drop.lost)) == [(1000, 900)]
}

test "an episode that does as well as its genre is never flagged" (
  continued: u16,
  lost: u16,
  typically_kept: u8,
  typically_lost: u8,
) {
  typical = Beta { kept: F64(typically_kept) + 1.0, lost: F64(typically_lost) + 1.0 }
  if is_unusual(Tally { continued, lost }, typical) {
    expect F64(continued) / F64(Int(continued) + lost) < typical.mean()
  }
}

test "a drop stands out in a small genre, though it helped to shape the pattern" {
  all_series = [900, 910, 890, 400].map(continued => {
    samples.series("{continued}", "comedy", [(1000, continued)])
  })

  pattern = genres.learn(all_series)["comedy"].for_drops
  expect all_series.flat_map(series => find(series, pattern)).map(drop => drop.series) == ["400"]
}

test "a strong pattern doesn't hide a small audience that all leave" {
  expect is_unusual(Tally { lost: 10 }, Beta { kept: 60.0, lost: 40.0 })
}

// The episodes from 20 on that are flagged, of a series with just these (number, continued, lost).
fn flagged_late(counts: [(Int, Int, Int)]) -> List<Int> {
  episodes = counts.map(((number, continued, lost)) => TalliedEpisode {
    number,
    tally: Tally { continued, lost, waiting: 1000 },
  })

  found = find(Evidence { name: "Moth", genre: "comedy", episodes }, samples.typical())
  found.map(drop => Int(drop.episode)).filter(number => number >= 20)
}

test "an episode is compared with those before it only from the twentieth" {
  expect flagged(List.filled(21, (1000, 700))).last() == 19
}

test "a late drop needs over twice the odds of the five before it, added together" {
  scale = each(1, 5_000_000)
  before = [(45, 100 * scale, 50 * scale), (49, 900 * scale, 50 * scale)]
  expect not flagged_late(before + [(50, 1000 * scale, 200 * scale)]).has(50)
  expect flagged_late(before + [(50, 1000 * scale, 200 * scale + 1)]).has(50)
}

test "the five go by number, and the test is skipped if they have no settled reader" {
  expect flagged_late([(15, 700, 300), (20, 700, 300)]) == []
  expect flagged_late([(14, 700, 300), (20, 700, 300)]) == [20]
  expect flagged_late([(19, 0, 0), (20, 700, 300), (21, 700, 300)]) == [20]
}

test "odds are compared even where nobody stayed, or nobody left" {
  expect flagged_late([(19, 1, 900), (20, 0, 100)]) == [20]
  expect flagged_late([(19, 0, 1), (20, 0, 100)]) == []
  expect flagged_late([(19, 1, 0), (20, 700, 300), (30, 1, 0), (31, 980, 20)]) == [20]
}
