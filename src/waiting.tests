import ./counts
import ./csv_rows { header }
import ./dates { date, usual_cutoff }

// Takes rows of week, started, continued and next_released.
fn tally_of(rows: [Str], as_of: Str, wait_days: Days = 14) -> Tally {
  catalog = counts.read(header + rows.map(row => "Moth,fantasy,1,{row}").join("\n"))
  tally(catalog["Moth"].episodes[1], Cutoff { as_of: date(as_of), wait_days })
}

test "the wait runs from the last day of the week" {
  rows: [Str] = ["2026-11-02,10,7,2026-10-01"]
  expect tally_of(rows, "2026-11-22") == Tally { waiting: 10 }
  expect tally_of(rows, "2026-11-23") == Tally { continued: 7, lost: 3 }
  expect tally_of(rows, "2026-11-08", wait_days: 0) == Tally { waiting: 10 }
  expect tally_of(rows, "2026-11-09", wait_days: 0) == Tally { continued: 7, lost: 3 }
}

test "after a break, the wait runs from the next episode's release" {
  rows: [Str] = ["2026-01-05,10,7,2026-12-01"]
  expect tally_of(rows, "2026-12-15") == Tally { waiting: 10 }
  expect tally_of(rows, "2026-12-16") == Tally { continued: 7, lost: 3 }
}

test "the latest episode loses nobody, however old it is" {
  expect tally_of(["2016-01-04,10,0,"], "2026-12-15") == Tally { waiting: 10 }
}

test "dates in the future and endless waits lose nobody" {
  expect tally_of(["9999-12-31,10,0,2026-01-01"], "2026-12-15") == Tally { waiting: 10 }
  expect tally_of(["2026-01-05,10,2,9999-12-31"], "2026-12-15") == Tally { waiting: 10 }
  expect tally_of(["0001-01-01,10,2,0001-01-01"], "9999-12-31", wait_days: Int.max_value())
    == Tally { waiting: 10 }
}

test "each week is judged by itself, in any order" {
  rows: [Str] = [
    "2026-11-09,20,15,2026-11-03",
    "2026-11-30,400,90,2026-11-03",
    "2026-11-02,10,7,2026-11-03",
  ]
  expect tally_of(rows, "2026-12-07") == Tally { continued: 22, lost: 8, waiting: 400 }
}

test "a series' episodes are tallied in order" {
  catalog = counts.read(
    header + """
      Moth,fantasy,10,2026-11-09,7,0,
      Moth,fantasy,9,2026-11-02,10,7,2026-11-09
      """
  )
  expect evidence("Moth", catalog["Moth"], usual_cutoff()).episodes == [
    TalliedEpisode { number: 9, tally: Tally { continued: 7, lost: 3 } },
    TalliedEpisode { number: 10, tally: Tally { waiting: 7 } },
  ]
}
