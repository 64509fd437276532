import ./samples

test "only a genre that has a handful gets a ceiling, which is the score of no evidence" {
  all_series = [
    samples.series("Five", "comedy", [(5, 5)]),
    samples.series("Five of Nine", "comedy", [(9, 5)]),
    samples.series("Six", "drama", [(5, 5), (6, 6)]),
    samples.series("Unread", "horror", [(0, 0)]),
  ]
  typical = samples.typical()
  standards = Standards { for_scores: typical, for_drops: typical }
  patterns = Map.of(all_series, series => (series.genre, standards))

  found = ceilings(all_series, patterns, 10)
  expect found.keys() == ["comedy"]
  expect found["comedy"] == scores.score([], typical, 10).cautious
}
