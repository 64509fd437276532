// Writes counts as CSV, for the other tests.

pub const header = "series,genre,episode,week,started,continued,next_released\n"

const example_file: [u8] = embed "../examples/counts.csv"

// The example in README.md, with its header.
pub fn example_counts() -> Text { example_file.utf8_lossy() }

// With the default dates, every reader's wait has ended by `dates.today()`, and the release is
// recent enough for the series to be new, and not to have stalled.
pub fn episode_row(
  title: Str,
  genre: Str,
  episode: Int,
  started: Int,
  continued: Int,
  week: Str = "2026-11-02",
  released: Str = "2026-11-09",
) -> Text {
  "{title},{genre},{episode},{week},{started},{continued},{released}\n"
}

// The readers are those who start each episode in turn, and then those who go on from the last.
pub fn series_rows(title: Str, genre: Str, readers: [Int]) -> Text {
  var rows = ""
  for episode in 1..readers.size {
    rows += episode_row(title, genre, episode, readers[episode - 1], readers[episode])
  }

  rows
}

// Three series, A, B and C, whose readers all continue from episodes 1 to 9.
pub fn read_by_friends(genre: Str, readers: Int) -> Text {
  ["A", "B", "C"].map(title => series_rows(title, genre, [readers; 10])).join("")
}
