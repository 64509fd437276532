fn entry(series: Str, cautious: Int) -> Entry {
  Entry {
    series,
    genre: "comedy",
    score: Score { cautious, expected: 0.5 },
    episodes: 1,
    readers: 1,
  }
}

fn ranked(scored: [(Str, Int)]) -> List<(Int, Bool, Text)> {
  rank(scored.map(((series, cautious)) => entry(series, cautious)))
    .map(place => (place.rank, place.is_tied, place.entry.series))
}

test "ties share a rank and are listed by name" {
  expect ranked([("d", 100), ("c", 250), ("a", 0), ("b", 250), ("e", 251)])
    == [(1, false, "e"), (2, true, "b"), (2, true, "c"), (4, false, "d"), (5, false, "a")]
}

test "nobody, one series, and all tied" {
  expect ranked([]).is_empty()
  expect ranked([("a", 5)]) == [(1, false, "a")]
  expect ranked([("b", 5), ("a", 5)]) == [(1, true, "a"), (1, true, "b")]
}

test "a better guess or a larger audience doesn't break a tie" {
  popular = Entry {
    ..entry("b", 250),
    score: Score { cautious: 250, expected: 0.9 },
    episodes: 9,
    readers: 5000,
  }

  expect rank([entry("c", 250), popular, entry("a", 250)])
      .map(place => (place.rank, place.entry.series))
    == [(1, "a"), (1, "b"), (1, "c")]
}
