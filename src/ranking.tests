fn entry(series: Str, cautious: Int) -> Entry {
  Entry {
    series,
    genre: "comedy",
    score: Score { cautious, expected: 0.5 },
    episodes: 1,
    readers: 1,
  }
}

fn ranked(scored: [(Str, Int)]) -> List<(Int, Bool, Text)> {
  rank(scored.map(((series, cautious)) => entry(series, cautious)))
    .map(place => (place.rank, place.is_tied, place.entry.series))
}

test "ties share a rank and are listed by name" {
  expect ranked([("d", 100), ("c", 250), ("a", 0), ("b", 250), ("e", 251)])
    == [(1, false, "e"), (2, true, "b"), (2, true, "c"), (4, false, "d"), (5, false, "a")]
}

test "nobody, one series, and all tied" {
  expect ranked([]).is_empty()
  expect ranked([("a", 5)]) == [(1, false, "a")]
  expect ranked([("b", 5), ("a", 5)]) == [(1, true, "a"), (1, true, "b")]
}
