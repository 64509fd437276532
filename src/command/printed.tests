// Reads a printed chart, for the tests in this folder. Each of those first checks the cells that
// it's about, and then compares the whole output with a file in charts/.
import ../main { run_on }

const saved_files = embed "charts/"

pub fn saved(name: Str) -> Text {
  (_, bytes) = saved_files.first_where(file => file.0 == name) else panic("it isn't in charts/")
  bytes.utf8_lossy()
}

pub data Printed { text: Text }

pub fn chart_of(counts: Str, options: Str = "") -> Printed {
  Printed { text: run_on(counts, options).stdout }
}

// The cells of the table under the title that begins with these words. Its headings come first.
fn Printed.table_under(self, title: Str) -> List<List<Text>> {
  section = @text.split_text("\n\n").first_where(each => each.starts_with(title))
    else panic("the chart has no such section")
  section.lines()[1..].map(line => {
    line.split_text("  ").filter(cell => not cell.is_blank()).map(cell => "{cell.trim()}")
  })
}

fn Printed.column(self, title: Str, heading: Str) -> List<Text> {
  rows = @table_under(title)
  headings = rows.first() else return []
  at = headings.find_where(each => each == heading) else panic("the table has no such column")
  rows[1..].map(row => row[at])
}

// The cell under this heading, in the first row that has this series or genre.
fn Printed.cell(self, title: Str, name: Str, heading: Str) -> Text {
  at = @table_under(title)[1..].find_where(row => row.any(cell => cell == name))
    else panic("the table has no such row")
  @column(title, heading)[at]
}

pub fn Printed.ranked(self) -> List<Text> { @column("Ranked", "Series") }

// One of a ranked series' cells, such as its "Rank" or its "Score".
pub fn Printed.of(self, series: Str, heading: Str) -> Text { @cell("Ranked", series, heading) }

// The typical share who continue, in a group of episodes such as "4-5".
pub fn Printed.typical(self, genre: Str, group: Str) -> Text { @cell("Typical", genre, group) }

// Each drop, as in "Ash 3".
pub fn Printed.flagged(self) -> List<Text> {
  episodes = @column("Episodes after", "Episode")
  titles = @column("Episodes after", "Series")
  List.filled_by(titles.size, at => "{titles[at]} {episodes[at]}")
}

pub fn Printed.seated(self) -> List<Text> { @column("Front page", "Series") }

pub fn Printed.seated_newcomers(self) -> List<Text> {
  @seated().filter(series => @cell("Front page", series, "Newcomer") == "yes")
}

pub fn Printed.stalled(self) -> List<Text> { @column("Stalled", "Series") }
