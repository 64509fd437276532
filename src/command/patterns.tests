// Which episodes shape a pattern.
import server/scenarios
import ../csv_rows { episode_row, example_counts, header, read_by_friends, series_rows }
import ../main { with_tool }
import ./printed { chart_of, saved }

const three_dramas = header
  + series_rows("Ash", "drama", [1000, 600, 510, 469, 446])
  + series_rows("Birch", "drama", [800, 400, 320, 288, 268])
  + series_rows("Cedar", "drama", [900, 630, 554, 521, 500])

// The wait has ended for 12 of Fern's readers and these later ones. Another 500 are waiting.
fn three_romances(later: Int) -> Text {
  episode_row("Dew", "romance", 1, 20, 19)
    + episode_row("Elm", "romance", 1, 20, 18)
    + episode_row("Fern", "romance", 1, 12, 11)
    + episode_row("Fern", "romance", 1, later, later, week: "2026-12-14")
    + episode_row("Fern", "romance", 1, 500, 100, week: "2026-12-21")
}

test "19 readers and a waiting crowd don't make an episode well read" with scenarios {
  with_tool(() => {
    chart = chart_of(three_dramas + three_romances(later: 7))
    expect chart.of("Fern", "Readers") == "19"
    expect chart.typical("romance", "1") == "69.2%"  // This is the platform's.
    expect chart.text == saved("nineteen_readers.txt")
  })
}

test "20 readers over two weeks make an episode well read" with scenarios {
  with_tool(() => {
    chart = chart_of(three_dramas + three_romances(later: 8))
    expect chart.of("Fern", "Readers") == "20"
    expect chart.typical("romance", "1") == "87.2%"  // With a third series, it has its own.
    expect chart.text == saved("twenty_readers.txt")
  })
}

test "thin series don't shape a genre that has its own pattern" with scenarios {
  with_tool(() => {
    chart = chart_of(example_counts() + read_by_friends("comedy", 5))
    expect chart.typical("comedy", "1") == chart_of(example_counts()).typical("comedy", "1")
    expect chart.text == saved("thin_comedies.txt")
  })
}

test "thin episodes shape only the groups in which nothing is well read" with scenarios {
  with_tool(() => {
    thin = episode_row("Gorse", "drama", 1, 19, 0) + episode_row("Holly", "drama", 6, 15, 14)
    (chart, without) = (chart_of(three_dramas + thin), chart_of(three_dramas))
    expect chart.typical("drama", "1") == without.typical("drama", "1")
    expect chart.typical("drama", "6-9") != without.typical("drama", "6-9")
    expect chart.text == saved("thin_episodes.txt")
  })
}

test "where nothing is well read, every genre takes the platform's pattern" with scenarios {
  with_tool(() => {
    var counts = header + series_rows("Ash", "drama", [19, 13, 12, 11, 11])
    counts += series_rows("Birch", "drama", [15, 9, 8, 8, 7])
    counts += series_rows("Cedar", "drama", [12, 9, 9, 8, 8])
    counts += series_rows("Dew", "romance", [16, 8, 6, 6, 6])

    chart = chart_of(counts)
    expect chart.typical("drama", "1") == chart.typical("romance", "1")
    expect chart.text == saved("nothing_well_read.txt")
  })
}

test "one group's pattern doesn't drag the next" with scenarios {
  with_tool(() => {
    var counts: Text = header
    for at in 0..20 {
      counts += series_rows("S{(at + 1).zero_pad(2)}", "g{at % 10}", [5000, 3000, 2460])
    }

    // Every series keeps 60% after episode 1, and 82% after episode 2.
    chart = chart_of(counts + series_rows("New", "g0", [500, 300]))
    expect chart.typical("g0", "1") == "59.9%" and chart.typical("g0", "2") == "81.6%"
    expect chart.text == saved("alike_series.txt")
  })
}

test "one outlier doesn't sink another series of its genre" with scenarios {
  with_tool(() => {
    outlier = series_rows("Broken Link", "fantasy", [2000, 1200, 1000, 0])
    (chart, without) = (chart_of(example_counts() + outlier), chart_of(example_counts()))
    expect chart.typical("fantasy", "3") == without.typical("fantasy", "3")
    expect chart.of("Moth & Mortar", "Rank") == without.of("Moth & Mortar", "Rank")
    expect chart.text == saved("broken_link.txt")
  })
}

test "each fit leaves out what's under half of its own middle share" with scenarios {
  with_tool(() => {
    var counts: Text = header
    for (title, genre, continued) in [
      ("Ash", "comedy", 300),
      ("Birch", "comedy", 700),
      ("Cedar", "comedy", 800),
      ("Dawn", "drama", 299),
      ("Echo", "drama", 850),
      ("Fable", "drama", 900),
      ("Gorse", "horror", 550),
      ("Haze", "horror", 600),
    ] {
      counts += episode_row(title, genre, 1, 1000, continued)
    }

    // The comedies' middle share is 70%, so their fit leaves Ash out. The platform's is 60%, so its
    // fit, which horror takes, keeps Ash and leaves Dawn out.
    chart = chart_of(counts)
    expect chart.typical("comedy", "1") == "71.8%"
    expect chart.typical("horror", "1") == "65.2%"
    expect chart.text == saved("middle_shares.txt")
  })
}

test "an episode can be an outlier without collapsing, and the other way round" with scenarios {
  with_tool(() => {
    var counts: Text = header
    for at in 1..=7 {
      counts += episode_row("C{at}", "comedy", 1, 2000, 1620 + 20 * at)
    }

    counts += episode_row("H1", "horror", 1, 2000, 1000)
    counts += episode_row("H2", "horror", 1, 2000, 1100)

    // H3 is left out of the platform's fit, but keeps over half of its own genre's typical share,
    // which still pulls it up from 30%. Thin is in no fit, but its pattern hardly lifts it from
    // 25%.
    counts += episode_row("H3", "horror", 1, 30, 9) + episode_row("Thin", "comedy", 1, 16, 4)
    chart = chart_of(counts)
    expect chart.typical("horror", "1") == "51.3%" and chart.of("H3", "Expected") == "37.2%"
    expect chart.typical("comedy", "1") == "84.6%" and chart.of("Thin", "Expected") == "31.6%"
    expect chart.text == saved("outlier_and_collapse.txt")
  })
}
