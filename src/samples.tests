// Made-up series for the other tests.
import ./waiting { Evidence, TalliedEpisode, Tally }

// A series whose episodes, from the first on, had these numbers of (started, continued).
pub fn series(name: Str, genre: Str, counts: [(Int, Int)]) -> Evidence {
  var episodes = List<TalliedEpisode>()
  for at, (started, continued) in counts {
    episodes.push(TalliedEpisode {
      number: at + 1,
      tally: Tally { continued, lost: started - continued },
    })
  }

  Evidence { name, genre, episodes }
}

// Twenty series with 1,000 readers an episode, whose shares are spread around these percentages.
pub fn genre(name: Str, percents: [Int]) -> List<Evidence> {
  List.filled_by(20, i => {
    counts = percents.map(percent => (1000, 10 * percent + (i % 5 - 2) * (100 - percent)))
    series("{name} {i}", name, counts)
  })
}
