// What a few readers can do to a score.
import server/scenarios
import ../csv_rows { episode_row, example_counts, header, read_by_friends, series_rows }
import ../main { with_tool }
import ./printed { chart_of, saved }

test "three comics with two readers each don't top the chart" with scenarios {
  with_tool(() => {
    chart = chart_of(example_counts() + read_by_friends("romance", 2))
    expect chart.ranked().last_items(3) == ["A", "B", "C"]
    expect chart.text == saved("thin_romances.txt")
  })
}

test "twenty friends in their genre don't lift five lucky readers" with scenarios {
  with_tool(() => {
    friends = series_rows("Twenty", "comedy", [20; 10]) + series_rows("Five", "comedy", [5; 10])
    chart = chart_of(example_counts() + friends)
    expect chart.of("Twenty", "Rank") == "1" and chart.of("Five", "Rank") == "=9"
    expect chart.text == saved("twenty_friends.txt")
  })
}

test "five lucky readers in a loyal genre don't beat the best audience of another" with scenarios {
  with_tool(() => {
    var counts = header + series_rows("Five", "comedy", [5; 10])
    counts += series_rows("Big", "drama", [1000, 620, 508, 462, 444, 426, 409, 393, 377, 362])
    comedy = [50000, 30000, 24000, 21600, 20520, 19494, 18519, 17593, 16713, 15877]
    drama = [50000, 25000, 17500, 14875, 13685, 12590, 11583, 10656, 9804, 9020]
    for at in 0..3 { counts += series_rows("C{at}", "comedy", comedy) }
    for at in 0..10 { counts += series_rows("D{at}", "drama", drama) }

    chart = chart_of(counts)
    expect chart.of("Big", "Rank") == "4" and chart.of("Five", "Rank") == "5"
    expect chart.text == saved("five_in_loyal_genre.txt")
  })
}

test "five lucky readers don't beat a platform's only large audience" with scenarios {
  with_tool(() => {
    big = [100000, 30000, 24000, 21600, 20520, 19494, 18519, 17593, 16713, 15877]
    counts = header + series_rows("Five", "comedy", [5; 10]) + series_rows("Big", "comedy", big)
    chart = chart_of(counts)
    expect chart.ranked() == ["Big", "Five"]
    expect chart.text == saved("five_and_one_large.txt")
  })
}

test "ten who leave weaken the pattern, and it takes six who stay to lift a score" with scenarios {
  with_tool(() => {
    var counts: Text = header
    for at in 0..10 {
      counts += episode_row("C{at}", "comedy", 1, 5000, 2800 + 50 * at)
    }

    for (title, started, continued) in [
      ("Nine", 9, 0),
      ("Ten", 10, 0),
      ("Under", 40, 11),
      ("Over", 40, 12),
      ("Five", 5, 5),
      ("Five of Six", 6, 5),
      ("Six", 6, 6),
      ("One of Five", 5, 1),
    ] {
      counts += episode_row(title, "comedy", 1, started, continued)
    }

    // Half of the typical share is 29.8%, which lies between Under's share and Over's.
    chart = chart_of(counts)
    expect chart.of("Nine", "Score") == "46.7%" and chart.of("Ten", "Score") == "0.8%"
    expect chart.of("Over", "Score") == "44.1%" and chart.of("Under", "Score") == "18.2%"
    expect chart.of("Five", "Score") == "51.4%" and chart.of("Six", "Score") == "54.0%"
    expect chart.of("Five of Six", "Score") == chart.of("Five", "Score")
    expect chart.text == saved("thresholds.txt")
  })
}

test "each genre holds five readers to its own limit, which only episodes 1 to 9 lift"
    with scenarios {
  with_tool(() => {
    var counts = header + series_rows("C1", "comedy", [2000, 1600, 1488, 1414])
    counts += series_rows("C2", "comedy", [2000, 1560, 1404, 1348])
    counts += series_rows("C3", "comedy", [2000, 1660, 1527, 1435])
    counts += series_rows("D1", "drama", [2000, 1000, 800, 720])
    counts += series_rows("D2", "drama", [2000, 1060, 827, 728])
    counts += series_rows("D3", "drama", [2000, 940, 780, 710])
    counts += series_rows("Five Comics", "comedy", [5; 4])
    counts += series_rows("Five Dramatists", "drama", [5; 4])
    counts += series_rows("Five Ghosts", "horror", [5; 4])
    for (title, episode, started, continued) in [
      ("Late Six", 3, 6, 6),
      ("Late Crowd", 10, 500, 480),
    ] {
      counts += episode_row(title, "drama", 1, 5, 5)
      counts += episode_row(title, "drama", episode, started, continued)
    }

    chart = chart_of(counts)
    expect chart.of("Five Comics", "Score") == "52.8%"
    expect chart.of("Five Ghosts", "Score") == "24.8%"
    expect chart.of("Five Dramatists", "Score") == "24.7%"
    expect chart.of("Late Crowd", "Score") == "24.7%" and chart.of("Late Six", "Score") == "31.4%"
    expect chart.text == saved("five_in_each_genre.txt")
  })
}
