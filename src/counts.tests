const header = "series,genre,episode,week,started,continued,next_released\n"

fn rejections(text: Str) -> List<Text> {
  _ = read(text) catch e { return e.messages }
  []
}

test "rows are gathered by series and episode" {
  catalog = read(
    header + """
      Moth,fantasy,1,2026-11-02,10,7,2026-11-09
      "Tea, Again",comedy,1,2026-11-02,5,5,2026-11-09
      Moth,fantasy,2,2026-11-09,7,0,
       Moth , fantasy ,1,2026-11-09,20,0,2026-11-09
      """
  )
  expect catalog.keys() == ["Moth", "Tea, Again"]

  moth = catalog["Moth"]
  expect moth.genre == "fantasy"
  expect moth.episodes[1].next_released == Date.of(2026, 11, 9)
  expect moth.episodes[1].cohorts.map(c => (c.started, c.continued)) == [(10, 7), (20, 0)]
  expect moth.episodes[2].next_released is none
}

test "columns may come in any order, and others are ignored" {
  catalog = read("""
    author, continued, started, next_released, week, episode, genre, series
    Ann, 3, 4, 2026-11-09, 2026-11-02, 1, fantasy, Moth
    """)
  expect catalog["Moth"].episodes[1].cohorts.map(c => (c.started, c.continued)) == [(4, 3)]
}

test "more continuing than starting is rejected, and the episode is named" (
  started: u16,
  continued: u16,
) {
  found = rejections(header + "Moth,fantasy,7,2026-11-02,{started},{continued},2026-11-09")
  if continued > started {
    expect found == [`line 2: "Moth", episode 7: more readers continued than started`]
  } else {
    expect found == []
  }
}

test "every bad row is reported" {
  found = rejections(
    header + """
      Moth,fantasy,1,2026-11-02,10,7,2026-11-09
      Moth,fantasy,1,2026-11-09,10,11,2026-11-09
      Moth,fantasy,1,2026-11-09,10,-1,2026-11-09
      Moth,fantasy,2,2026-11-09,10000000001,1,2026-11-16
      Moth,fantasy,1,2026-11-09,9999999991,1,2026-11-09
      Moth,,1,2026-11-09,10,7,2026-11-09
      ,fantasy,1,2026-11-09,10,7,2026-11-09
      Moth,fantasy,0,2026-11-09,10,7,2026-11-09
      Moth,fantasy,2,2026-11-09,10,7,
      Moth,horror,1,2026-11-09,10,7,2026-11-09
      Moth,fantasy,1,2026-11-09,10,7,2026-11-10
      Moth,fantasy,1,2026-11-02,10,7,2026-11-09
      Moth,fantasy,1,2026-11-09,9999999990,1,2026-11-09
      """
  )
  expect found == [
    `line 3: "Moth", episode 1: more readers continued than started`,
    `line 4: "Moth", episode 1: a count is negative`,
    `line 5: "Moth", episode 2: more than ten billion readers started it`,
    `line 6: "Moth", episode 1: more than ten billion readers started it`,
    `line 7: "Moth", episode 1: the series or the genre is blank`,
    `line 8: "", episode 1: the series or the genre is blank`,
    `line 9: "Moth", episode 0: episodes are numbered from 1`,
    `line 10: "Moth", episode 2: readers continued, but next_released is blank`,
    `line 11: "Moth", episode 1: an earlier row gives this series a different genre`,
    `line 12: "Moth", episode 1: an earlier row gives this episode a different next_released`,
    `line 13: "Moth", episode 1: an earlier row has the same week`,
  ]
}

test "cells and lines that can't be read are reported" {
  found = rejections(
    header + """
      Moth,fantasy,1,2026-02-30,10,7,2026-11-09
      Moth,fantasy,1,2026-11-02,ten,7,2026-11-09
      Moth,fantasy,1
      """
  )
  expect found == [
    "line 2: week must be a date, such as 2026-01-02",
    "line 3: started must be a whole number",
    "line 4: a row has a different number of cells than the header",
  ]
}

test "a file needs its header, but needs no rows" {
  expect read(header).is_empty()
  expect rejections("series,genre,episode,week,started,continued\n")
    == ["the header has no column named next_released"]
  expect rejections("").size == 7
}
