import random
import ./csv_rows { header }
import ./dates { date }

fn rejections(text: Str) -> List<Text> {
  _ = read(text) catch e { return e.messages }
  []
}

test "rows are gathered by series and episode" {
  catalog = read(
    header + """
      Moth,fantasy,1,2026-11-02,10,7,2026-11-09
      "Tea, Again",comedy,1,2026-11-02,5,5,2026-11-09
      Moth,fantasy,2,2026-11-09,7,0,
       Moth , fantasy ,1,2026-11-09,20,0,2026-11-09
      """
  )
  expect catalog.keys() == ["Moth", "Tea, Again"]

  moth = catalog["Moth"]
  expect moth.genre == "fantasy"
  expect moth.episodes[1].next_released == Date.of(2026, 11, 9)
  expect moth.episodes[1].cohorts.map(c => (c.started, c.continued)) == [(10, 7), (20, 0)]
  expect moth.episodes[2].next_released is none
}

test "columns may come in any order, and others are ignored" {
  catalog = read("""
    author, continued, started, next_released, week, episode, genre, series
    Ann, 3, 4, 2026-11-09, 2026-11-02, 1, fantasy, Moth
    """)
  expect catalog["Moth"].episodes[1].cohorts.map(c => (c.started, c.continued)) == [(4, 3)]
}

test "more continuing than starting is rejected, and the episode is named" (
  started: u16,
  continued: u16,
) {
  found = rejections(header + "Moth,fantasy,7,2026-11-02,{started},{continued},2026-11-09")
  if continued > started {
    expect found == [`line 2: "Moth", episode 7: more readers continued than started`]
  } else {
    expect found == []
  }
}

test "every bad row is reported" {
  found = rejections(
    header + """
      Moth,fantasy,1,2026-11-02,10,7,2026-11-09
      Moth,fantasy,1,2026-11-09,10,11,2026-11-09
      Moth,fantasy,1,2026-11-09,10,-1,2026-11-09
      Moth,fantasy,2,2026-11-09,10000000001,1,2026-11-16
      Moth,fantasy,1,2026-11-09,9999999991,1,2026-11-09
      Moth,,1,2026-11-09,10,7,2026-11-09
      ,fantasy,1,2026-11-09,10,7,2026-11-09
      Moth,fantasy,0,2026-11-09,10,7,2026-11-09
      Moth,fantasy,2,2026-11-09,10,7,
      Moth,horror,1,2026-11-09,10,7,2026-11-09
      Moth,fantasy,1,2026-11-09,10,7,2026-11-10
      Moth,fantasy,1,2026-11-02,10,7,2026-11-09
      Moth,fantasy,1,2026-11-09,9999999990,1,2026-11-09
      """
  )
  expect found == [
    `line 3: "Moth", episode 1: more readers continued than started`,
    `line 4: "Moth", episode 1: a count is negative`,
    `line 5: "Moth", episode 2: more than ten billion readers started it`,
    `line 6: "Moth", episode 1: more than ten billion readers started it`,
    `line 7: "Moth", episode 1: the series or the genre is blank`,
    `line 8: "", episode 1: the series or the genre is blank`,
    `line 9: "Moth", episode 0: episodes are numbered from 1`,
    `line 10: "Moth", episode 2: readers continued, but next_released is blank`,
    `line 11: "Moth", episode 1: an earlier row gives this series a different genre`,
    `line 12: "Moth", episode 1: an earlier row gives this episode a different next_released`,
    `line 13: "Moth", episode 1: an earlier row has the same week`,
  ]
}

test "cells and lines that can't be read are reported" {
  found = rejections(
    header + """
      Moth,fantasy,1,2026-02-30,10,7,2026-11-09
      Moth,fantasy,1,2026-11-02,ten,7,2026-11-09
      Moth,fantasy,1
      """
  )
  expect found == [
    "line 2: week must be a date, such as 2026-01-02",
    "line 3: started must be a whole number",
    "line 4: a row has a different number of cells than the header",
  ]
}

test "a file needs its header, but needs no rows" {
  expect read(header).is_empty()
  expect rejections("series,genre,episode,week,started,continued\n")
    == ["the header has no column named next_released"]
  expect rejections("").size == 7
}

// Titles that differ only slightly, or that need quotes.
table Title | text: Str    | cell: Str {
  plain     | "Moth"       | " Moth "
  lower     | "moth"       | "moth"
  quoted    | `Moth, "II"` | `"Moth, ""II"""`
}

type Few = Int where 1 <= it <= 3
data Line { title: Title, episode: Few, week: Few, continued: u16, stopped: u16 }

fn Line.started(self) -> Int { Int(@continued) + @stopped }

fn Line.cells(self) -> List<Text> {
  [
    @title.cell,
    "{@title.name} tales",
    "{@episode}",
    "2026-11-{7 * @week + @episode + 2}",
    "{@started()}",
    "{@continued}",
    "2026-12-0{@episode}",
  ]
}

// The reader rejects a repeated week, so only the last line for each is kept.
fn distinct(lines: [Line]) -> List<Line> {
  Map.of(lines, line => ((line.title, line.episode, line.week), line)).values()
}

// Writes a file with its columns in a drawn order, and either kind of line ending.
fn file_of(rows: [List<Text>], seed: u16) -> Text {
  var order = List.filled_by(7, at => at), rng = random.new(seed)
  rng.shuffle(edit order)
  ending = if rng.below(2) == 0 { "\n" } else { "\r\n" }
  names = header.trim().split(',').list()
  var text = order.map(at => names[at]).join(",")
  for cells in rows { text += ending + order.map(at => cells[at]).join(",") }
  text
}

test "every line of a file is kept once, under its own series and episode" (
  generated: List<Line>,
  seed: u16,
) {
  lines = distinct(generated)
  var kept = List<List<Text>>()
  for name, series in read(file_of(lines.map(line => line.cells()), seed)) {
    title = Title.all.first_where(other => other.text == name) else panic("no line has that title")
    for number, episode in series.episodes {
      released = episode.next_released else panic("every line has a release")
      for c in episode.cohorts {
        kept.push([
          title.cell,
          series.genre,
          "{number}",
          "{c.week}",
          "{c.started}",
          "{c.continued}",
          "{released}",
        ])
      }
    }
  }

  expect kept.sorted() == lines.map(line => line.cells()).sorted()
}

test "one impossible line anywhere rejects the file" (
  first: Line,
  others: List<Line>,
  pick: u8,
  seed: u16,
) {
  lines = distinct([first] + others)
  at = Int(pick) % lines.size
  bad = lines[at]
  var rows = lines.map(line => line.cells())
  rows[at][5] = "{bad.started() + 1}"
  expect rejections(file_of(rows, seed)) == [
    "line {at + 2}: \"{bad.title.text}\", episode {bad.episode}: "
      + "more readers continued than started",
  ]
}

test "a header that isn't CSV, or that repeats a column, is rejected" {
  expect rejections("\"" + header) == ["line 1: a quote isn't closed"]
  expect rejections(each("week,", " week ,") + header) == ["line 1: two columns have the same name"]
}

test "a rolling export doesn't turn three readers into 21" {
  rows = List.filled_by(7, at => "Moth,fantasy,1,2026-11-0{at + 1},3,3,2026-11-01\n")
  expect rejections(header + rows.join("")) == List.filled_by(6, at => {
    "line {at + 3}: \"Moth\", episode 1: an earlier row's week overlaps this one"
  })
}

// These weeks begin around New Year, or around a leap day.
type Offset = Int where 0 <= it < 30
type Weeks = List<(Title, Few, Offset)> where it.size <= 12

test "a file is accepted exactly when no day is in two weeks of one episode" (
  weeks: Weeks,
  is_leap: Bool,
) {
  earliest = date(if is_leap { "2024-02-15" } else { "2026-12-18" })
  var rows = List<Text>(), days = Set<(Title, Int, Int)>()
  for (title, episode, offset) in weeks {
    week = earliest.plus_days(offset) else panic("it's a date")
    rows.push("{title.cell},fantasy,{episode},{week},3,2,2026-11-01\n")
    for day in 0..7 { days.add((title, episode, offset + day)) }
  }

  for in_order in [rows, rows.reversed(), rows.sorted()] {
    expect rejections(header + in_order.join("")).is_empty() == (days.size == 7 * weeks.size)
  }
}

test "a week is refused within six days of an earlier one, but only for the same episode" {
  day = each(7..=23)
  (title, episode) = each(("Moth", 1), ("Moth", 2), ("Gorse", 1))
  found = rejections(
    header + """
      Moth,fantasy,1,2026-11-15,10,7,2026-11-09
      {title},fantasy,{episode},2026-11-{day.zero_pad(2)},10,7,2026-11-09
      """
  )
  if (title, episode) != ("Moth", 1) or day <= 8 or day >= 22 {
    expect found == []
  } else if day == 15 {
    expect found == [`line 3: "Moth", episode 1: an earlier row has the same week`]
  } else {
    expect found == [`line 3: "Moth", episode 1: an earlier row's week overlaps this one`]
  }
}
