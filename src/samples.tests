// Made-up series for the other tests.
import ./beta { Beta }
import ./genres { Pattern }
import ./waiting { Evidence, TalliedEpisode, Tally }

// A series whose episodes, from the first on, had these numbers of (started, continued).
pub fn series(name: Str, genre: Str, counts: [(Int, Int)]) -> Evidence {
  var episodes = List<TalliedEpisode>()
  for at, (started, continued) in counts {
    episodes.push(TalliedEpisode {
      number: at + 1,
      tally: Tally { continued, lost: started - continued },
    })
  }

  Evidence { name, genre, episodes }
}

// Twenty series with 1,000 readers an episode, whose shares are spread around these percentages.
pub fn genre(name: Str, percents: [Int]) -> List<Evidence> {
  List.filled_by(20, i => {
    counts = percents.map(percent => (1000, 10 * percent + (i % 5 - 2) * (100 - percent)))
    series("{name} {i}", name, counts)
  })
}

// A genre in which 60% of readers go on from the first episode, and more from each later group.
pub fn typical() -> Pattern {
  groups = [(15, 10), (32, 8), (72, 8), (141, 9), (192, 8), (194, 6), (196, 4)]
  Pattern { groups: groups.map(((kept, lost)) => Beta { kept: F64(kept), lost: F64(lost) }) }
}
