import ./samples

test "the goal is the episode after the last group with a settled reader" {
  (furthest, goal) =
    each((1, 2), (2, 3), (3, 4), (4, 6), (5, 6), (6, 10), (9, 10), (10, 2), (25, 2))
  large = samples.series("Large", "comedy", [(50_000, 35_000)])
  var lone = samples.series("Lone", "horror", List.filled(30, (0, 0)))
  for edit episode in lone.episodes { episode.tally.waiting = 1000 }
  expect goal_of([lone]) == 10
  expect goal_of([large, lone]) == 2

  lone.episodes[furthest - 1].tally.lost = 1
  expect goal_of([large, lone]) == goal
  expect goal_of([lone, large]) == goal
}
