// Reads the platform's counts from CSV, and rejects those that can't be true.
import csv
import time { Date }

// This is more people than there are. Far beyond it, the statistics would lose their precision.
pub const max_readers = 10_000_000_000

pub type Readers = Int where 0 <= it <= max_readers
pub type EpisodeNumber = Int where it >= 1

// The readers who started one episode in the seven days that begin on `week`.
pub type Cohort {
  pub readonly week: Date,
  pub readonly started: Readers,
  pub readonly continued: Readers,
}
  claim @continued <= @started

pub data Episode {
  next_released: Date?,  // This is none until the next episode has a release date.
  cohorts: List<Cohort> = [],
}

pub data Series { genre: Text, episodes: Map<EpisodeNumber, Episode> = Map() }

// One line of the file, which nothing has checked yet.
pub data Row {
  series: Text,
  genre: Text,
  episode: Int,
  week: Date,
  started: Int,
  continued: Int,
  next_released: Date?,
}

Row is csv.Csv

pub table Problem   | message: Str {
  more_continued    | "more readers continued than started"
  negative_count    | "a count is negative"
  too_many_readers  | "more than ten billion readers started it"
  blank_name        | "the series or the genre is blank"
  bad_episode       | "episodes are numbered from 1"
  nothing_to_read   | "readers continued, but next_released is blank"
  different_genre   | "an earlier row gives this series a different genre"
  different_release | "an earlier row gives this episode a different next_released"
  repeated_week     | "an earlier row has the same week"
}

pub data BadRow { series: Text, episode: Int, problem: Problem }

fn Row.rejected(self, problem: Problem) -> BadRow {
  BadRow { series: @series, episode: @episode, problem }
}

pub fn Row.cohort(self) -> Cohort {
  claim fails == not (0 <= @continued <= @started <= max_readers)
  claim if succeeds {
    result.week == @week and result.started == @started and result.continued == @continued
  }

  if @continued > @started { fail @rejected(:more_continued) }
  if @continued < 0 { fail @rejected(:negative_count) }
  if @started > max_readers { fail @rejected(:too_many_readers) }
  Cohort { week: @week, started: @started, continued: @continued }
}

fn add_row(edit catalog: Map<Text, Series>, row: Row) {
  claim if row.continued > row.started {
    fails BadRow { series, episode, problem: :more_continued }
      and series == row.series
      and episode == row.episode
  }

  cohort = row.cohort()
  number = EpisodeNumber.of(row.episode) else fail row.rejected(:bad_episode)
  if row.series.is_empty() or row.genre.is_empty() { fail row.rejected(:blank_name) }
  if cohort.continued > 0 and row.next_released is none { fail row.rejected(:nothing_to_read) }

  edit series = catalog.get_or_insert_by(row.series, () => Series { genre: row.genre })
  if series.genre != row.genre { fail row.rejected(:different_genre) }

  edit episode = series.episodes.get_or_insert(number, Episode { next_released: row.next_released })
  if episode.next_released != row.next_released { fail row.rejected(:different_release) }
  if episode.cohorts.any(other => other.week == row.week) { fail row.rejected(:repeated_week) }
  if episode.cohorts.sum(other => Int(other.started)) > max_readers - cohort.started {
    fail row.rejected(:too_many_readers)
  }

  episode.cohorts.push(cohort)
}

// A message for each line that's wrong.
pub data Rejected { messages: List<Text> }

const cell_rules = csv.RecordOptions { trim_cells: true }

// Returns each series under its name. If any row is wrong, this fails and reports them all, as far
// as the text can be read as CSV.
pub fn read(text: Str) -> Map<Text, Series> {
  var catalog = Map<Text, Series>(), messages = List<Text>()
  {
    var reader = csv.named_reader(text, ',')
    reader.rename_columns(name => name.trim())
    for column in csv.column_names<Row>() {
      if not reader.names.has(column) { messages.push("the header has no column named {column}") }
    }

    if not messages.is_empty() { fail Rejected { messages } }
    while reader.next() {
      add_row(edit catalog, reader.decode<Row>(cell_rules)) catch e {
        messages.push(match e {
          BadRow(bad) =>
            "line {reader.line}: \"{bad.series}\", episode {bad.episode}: {bad.problem.message}"
          csv.RecordError(cell) => "line {reader.line}: {cell.column} {cell.message}"
        })
      }
    }
  } catch csv.ParseError(e) {
    messages.push("line {e.line}: {e.kind.message()}")
  }

  if not messages.is_empty() { fail Rejected { messages } }
  catalog
}
