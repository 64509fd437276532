// Which episodes are flagged for losing unusually many readers.
import server/scenarios
import ../csv_rows { episode_row, example_counts, header, series_rows }
import ../main { run_on, with_tool }
import ./printed { chart_of, saved }

test "a thin episode can still be flagged" with scenarios {
  with_tool(() => {
    chart = chart_of(example_counts() + episode_row("Gorse", "fantasy", 7, 12, 0))
    expect chart.flagged().has("Gorse 7")
    expect chart.text == saved("thin_drop.txt")
  })
}

test "two drops in a small genre don't hide each other" with scenarios {
  with_tool(() => {
    var counts = header + series_rows("Ash", "fantasy", [20000, 12400, 10416, 6145])
    counts += series_rows("Birch", "fantasy", [9000, 5940, 5049, 2979])
    counts += series_rows("Cedar", "fantasy", [2200, 1210, 944, 831])
    counts += series_rows("Dew", "comedy", [12000, 6240, 5242, 4875])
    counts += series_rows("Elm", "comedy", [1400, 798, 710, 674])
    counts += series_rows("Fern", "comedy", [800, 368, 291, 265])

    chart = chart_of(counts)
    expect chart.flagged() == ["Ash 3", "Birch 3"]
    expect chart.text == saved("two_drops.txt")
  })
}

// Ten dramas and five horrors are well read. A sixth horror has these settled readers, and 300 who
// are waiting.
fn leaky_horrors(settled: Int) -> Text {
  var counts: Text = header
  for at in 0..10 {
    counts += episode_row("D{at + 1}", "drama", 1, 2000, 1400 + 40 * at)
  }

  for at in 0..5 {
    counts += episode_row("H{at + 1}", "horror", 1, 2000, 800 + 80 * at)
  }

  counts += episode_row("H6", "horror", 1, settled, 10)
  counts + episode_row("H6", "horror", 1, 300, 100, week: "2026-12-21")
}

test "with five well-read series, a genre's drops are judged by the platform" with scenarios {
  with_tool(() => {
    chart = chart_of(leaky_horrors(settled: 19))
    expect chart.flagged() == ["H1 1", "H2 1", "H3 1"]
    expect chart.text == saved("five_horrors.txt")
  })
}

test "with six well-read series, a genre's drops are judged by its own pattern" with scenarios {
  with_tool(() => {
    chart = chart_of(leaky_horrors(settled: 20))
    expect chart.flagged().is_empty()
    expect chart.text == saved("six_horrors.txt")
  })
}

test "an episode that all of its 100 readers leave scores nothing, and is flagged" with scenarios {
  with_tool(() => {
    var counts: Text = header
    for at in 0..100 {
      counts += series_rows("C{at}", "comedy", [5000, 2800 + 4 * at])
    }

    chart = chart_of(counts + series_rows("Dead", "comedy", [100, 0]))
    expect chart.of("Dead", "Score") == "0.0%"
    expect chart.flagged() == ["Dead 1"]
    expect chart.text == saved("everyone_leaves.txt")
  })
}

test "a long series' ordinary episodes aren't flagged, but a sudden loss is" with scenarios {
  with_tool(() => {
    var counts: Text = header
    for title in ["Ash", "Birch", "Cedar"] {
      var readers: List<Int> = [100_000]
      for episode in 1..=200 {
        // One reader in `episode + 1.5` leaves, to the nearest whole number.
        started = readers[episode - 1]
        lost = (4 * started + 2 * episode + 3) / (4 * episode + 6)
        readers.push(started - if title == "Cedar" and episode == 120 { 125 } else { lost })
      }

      counts += series_rows(title, "comedy", readers)
    }

    // Dawn has nothing to be compared with. At episode 50, Echo has exactly twice the odds of
    // leaving of its episode 45, and Fable just over that.
    counts += episode_row("Dawn", "comedy", 50, 1000, 900)
    for (title, started) in [("Echo", 1100), ("Fable", 1101)] {
      counts += episode_row(title, "comedy", 45, 2100, 2000)
      counts += episode_row(title, "comedy", 50, started, 1000)
    }

    chart = chart_of(counts)
    expect chart.flagged() == ["Cedar 120", "Dawn 50", "Echo 45", "Fable 45", "Fable 50"]
    expect chart.text == saved("long_series.txt")
  })
}

test "--json has early and late drops, even of a series that isn't ranked" with scenarios {
  with_tool(() => {
    var counts: Text = header
    for (title, readers) in [
      ("Ash", [3000, 2100, 1785, 1642, 1593, 1545, 1499]),
      ("Birch", [4000, 2800, 2380, 1309, 1270, 1232, 1195]),
      ("Cedar", [5000, 3500, 2975, 2737, 2655, 2575, 1803]),
      ("Dawn", [2000, 1400, 1190, 1095, 1062, 1030, 999]),
    ] {
      for at, episode in [1, 2, 3, 19, 21, 22] {
        counts += episode_row(title, "drama", episode, readers[at], readers[at + 1])
      }
    }

    printed = run_on(counts + episode_row("Echo", "drama", 30, 400, 200), "--json").stdout
    expect printed.contains(`"drops":[{"series":"Birch","episode":3,"readers":2380,"lost":1071,`)
    expect printed.contains(`{"series":"Cedar","episode":22,"readers":2575,"lost":772,`)
    expect printed.contains(`{"series":"Echo","episode":30,"readers":400,"lost":200,`)
    expect printed == saved("drops.json")
  })
}
