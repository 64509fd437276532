// Reads the platform's counts from CSV, and rejects those that can't be true.
import csv
import time { Date, DayNumber }

// This is more people than there are. Far beyond it, the statistics would lose their precision.
pub const max_readers = 10_000_000_000

pub type Readers = Int where 0 <= it <= max_readers
pub type EpisodeNumber = Int where it >= 1

// The readers who started one episode in the seven days that begin on `week`.
pub type Cohort {
  pub readonly week: Date,
  pub readonly started: Readers,
  pub readonly continued: Readers,
  first_day: DayNumber,  // This is worked out once, since each pair of weeks is compared.
}
  claim @continued <= @started
  claim @first_day == @week.day_number()

// Whether some day is in both of the weeks that begin on these dates.
spec fn share_a_day(week: Date, other: Date) -> Bool {
  any day in 0..7 {
    other.day_number() <= week.day_number() + day < other.day_number() + 7
  }
}

fn Cohort.overlaps(self, other: Cohort) -> Bool {
  claim result == share_a_day(@week, other.week)

  (@first_day - other.first_day).abs() < 7
}

pub type Episode {
  pub readonly next_released: Date?,  // This is none until the next episode has a release date.
  pub readonly cohorts: List<Cohort> = [],
}
  // The cohorts are added up, so a day that was in two of them would have its readers counted
  // twice.
  claim every i in 0..@cohorts.size {
    every j in 0..i { not share_a_day(@cohorts[i].week, @cohorts[j].week) }
  }

pub data Series { genre: Text, episodes: Map<EpisodeNumber, Episode> = Map() }

// One line of the file, which nothing has checked yet.
pub data Row {
  series: Text,
  genre: Text,
  episode: Int,
  week: Date,
  started: Int,
  continued: Int,
  next_released: Date?,
}

Row is csv.Csv

pub table Problem   | message: Str {
  more_continued    | "more readers continued than started"
  negative_count    | "a count is negative"
  too_many_readers  | "more than ten billion readers started it"
  blank_name        | "the series or the genre is blank"
  bad_episode       | "episodes are numbered from 1"
  nothing_to_read   | "readers continued, but next_released is blank"
  different_genre   | "an earlier row gives this series a different genre"
  different_release | "an earlier row gives this episode a different next_released"
  repeated_week     | "an earlier row has the same week"
  overlapping_week  | "an earlier row's week overlaps this one"
}

pub data BadRow { series: Text, episode: Int, problem: Problem }

spec fn names_episode(message: Text, bad: BadRow) -> Bool {
  opaque
  message.bytes.ends_with("\"{bad.series}\", episode {bad.episode}: {bad.problem.message}".bytes)
}

fn BadRow.message(self, line: Size) -> Text {
  claim names_episode(result, self)

  "line {line}: \"{@series}\", episode {@episode}: {@problem.message}"
}

fn Row.rejected(self, problem: Problem) -> BadRow {
  BadRow { series: @series, episode: @episode, problem }
}

pub fn Row.cohort(self) -> Cohort {
  claim fails == not (0 <= @continued <= @started <= max_readers)
  claim if succeeds {
    result.week == @week and result.started == @started and result.continued == @continued
  }

  if @continued > @started { fail @rejected(:more_continued) }
  if @continued < 0 { fail @rejected(:negative_count) }
  if @started > max_readers { fail @rejected(:too_many_readers) }
  Cohort { week: @week, started: @started, continued: @continued, first_day: @week.day_number() }
}

// Whether the row could be true, taken by itself.
spec fn is_possible(row: Row) -> Bool {
  0 <= row.continued <= row.started <= 10_000_000_000
    and row.episode >= 1
    and row.series.size > 0
    and row.genre.size > 0
    and (row.continued == 0 or row.next_released is not none)
}

spec fn episode_in(catalog: Map<Text, Series>, name: Text, number: Int) -> Episode? {
  series = try catalog.get(name)
  series.episodes.get(try EpisodeNumber.of(number))
}

// Whether the row contradicts or overlaps those in the catalog, or overfills its episode.
spec fn conflicts(row: Row, catalog: Map<Text, Series>) -> Bool {
  series = catalog.get(row.series) else return false
  if series.genre != row.genre { return true }
  episode = episode_in(catalog, row.series, row.episode) else return false
  episode.next_released != row.next_released
    or episode.cohorts.any(cohort => share_a_day(cohort.week, row.week))
    or episode.cohorts.sum(cohort => cohort.started) + row.started > 10_000_000_000
}

spec fn is_cohort_of(cohort: Cohort, row: Row) -> Bool {
  cohort.week == row.week and cohort.started == row.started and cohort.continued == row.continued
}

// How many times the catalog has this row, with all seven of its values.
spec fn times_kept(catalog: Map<Text, Series>, row: Row) -> Int {
  opaque
  series = catalog.get(row.series) else return 0
  episode = episode_in(catalog, row.series, row.episode) else return 0
  if series.genre != row.genre or episode.next_released != row.next_released { return 0 }
  episode.cohorts.count(cohort => is_cohort_of(cohort, row))
}

fn add_row(edit catalog: Map<Text, Series>, row: Row) {
  claim succeeds == (is_possible(row) and not conflicts(row, old catalog))
  claim if succeeds {
    times_kept(old catalog, row) == 0 and times_kept(catalog, row) == 1
  }

  claim every other: Row {
    if fails or other != row { times_kept(catalog, other) == times_kept(old catalog, other) }
  }

  claim if row.continued > row.started {
    fails BadRow { series, episode, problem: :more_continued }
      and series == row.series
      and episode == row.episode
  }

  claim if fails BadRow { series, episode, .. } { series == row.series and episode == row.episode }

  cohort = row.cohort()
  number = EpisodeNumber.of(row.episode) else fail row.rejected(:bad_episode)
  if row.series.is_empty() or row.genre.is_empty() { fail row.rejected(:blank_name) }
  if cohort.continued > 0 and row.next_released is none { fail row.rejected(:nothing_to_read) }

  edit series = catalog.get_or_insert_by(row.series, () => Series { genre: row.genre })
  if series.genre != row.genre { fail row.rejected(:different_genre) }

  edit episode = series.episodes.get_or_insert(number, Episode { next_released: row.next_released })
  if episode.next_released != row.next_released { fail row.rejected(:different_release) }
  if episode.cohorts.first_where(other => other.overlaps(cohort)) is some(earlier) {
    fail row.rejected(if earlier.week == row.week { :repeated_week } else { :overlapping_week })
  }

  if episode.cohorts.sum(other => Int(other.started)) > max_readers - cohort.started {
    fail row.rejected(:too_many_readers)
  }

  episode.cohorts.push(cohort)
}

// A message for each line that's wrong.
pub data Rejected { messages: List<Text> }

const cell_rules = csv.RecordOptions { trim_cells: true }

fn parse_message(error: csv.ParseError) -> Text { "line {error.line}: {error.kind.message()}" }

// Returns a reader for the rows that follow the header.
fn read_header(text: Str) -> csv.Reader {
  var reader = csv.named_reader(text, ','), messages = List<Text>()
  reader.rename_columns(name => name.trim())
  for column in csv.column_names<Row>() {
    if not reader.names.has(column) { messages.push("the header has no column named {column}") }
  }

  if not messages.is_empty() { fail Rejected { messages } }
  reader
}

// Each row that has been decoded could be true, and is in the catalog once. No other row is.
spec fn has_decoded_rows(catalog: Map<Text, Series>) -> Bool {
  every csv.Reader.decode<Row>(_, _) returned row {
    is_possible(row) and times_kept(catalog, row) == 1
  }
    and every row: Row {
      times_kept(catalog, row) == 0
        or any csv.Reader.decode<Row>(_, _) returned decoded { decoded == row }
    }
}

spec fn has_found_fault() -> Bool {
  add_row failed _ or csv.Reader.decode<Row> failed _ or csv.Reader.next failed _
}

fn read_rows(edit reader: csv.Reader) -> Map<Text, Series> {
  claim if succeeds { has_decoded_rows(result) }

  // One bad row, cell or line rejects them all, and nothing else does.
  claim fails == has_found_fault()
  claim before add_row(_, row) {
    last csv.Reader.decode<Row> returned decoded and row == decoded
  }

  // Each row that was refused has a message that names its series and episode.
  claim if fails Rejected { messages } {
    every add_row(_, _) failed bad {
      any message in messages { names_episode(message, bad) }
    }
  }

  // No line is skipped.
  claim if succeeds {
    last csv.Reader.next returned false
      and csv.Reader.next.calls.size == csv.Reader.decode<Row>.calls.size + 1
      and add_row.calls.size == csv.Reader.decode<Row>.calls.size
  }

  var catalog = Map<Text, Series>(), messages = List<Text>()
  {
    while reader.next() {
      invariant messages.is_empty() == not has_found_fault()
      invariant if messages.is_empty() { has_decoded_rows(catalog) }

      add_row(edit catalog, reader.decode<Row>(cell_rules)) catch e {
        messages.push(match e {
          BadRow(bad) => bad.message(reader.line)
          csv.RecordError(cell) => "line {reader.line}: {cell.column} {cell.message}"
        })
      }
    }
  } catch e {
    messages.push(parse_message(e))
  }

  if not messages.is_empty() { fail Rejected { messages } }
  catalog
}

// Returns each series under its name. If any row is wrong, this fails and reports them all, as far
// as the text can be read as CSV.
pub fn read(text: Str) -> Map<Text, Series> {
  claim if succeeds { has_decoded_rows(result) and read_rows returned _ }
  claim fails == (read_header failed _ or read_rows failed _)

  // A file with a row in which more continue than started is never accepted.
  claim if succeeds {
    every csv.Reader.decode<Row>(_, _) returned row { row.continued <= row.started }
  }

  var reader = read_header(text) catch csv.ParseError(e) {
    fail Rejected { messages: [parse_message(e)] }
  }

  read_rows(edit reader)
}
