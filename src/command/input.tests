// Where the counts come from, and which are rejected.
import server/scenarios { CommandResult }
import ../csv_rows { episode_row, header }
import ../main { one_series, run_on, with_tool }
import ./printed { chart_of, saved }

test "counts come from a file or from standard input" with scenarios {
  with_tool(() => {
    expect run_on(one_series).stdout.contains("   1  Moth")
    expect run_on("", "counts.csv") == run_on(one_series)
  })
}

test "a missing file exits with 2" with scenarios {
  with_tool(() => {
    for name in ["x", "missing.csv"] {
      message = "fairchart: \"{name}\": no such file or folder\n"
      expect run_on("", name) == CommandResult { exit_code: 2, stderr: message }
    }
  })
}

test "spaces, quotes, CR LF and an extra column are read, and a title's case counts"
    with scenarios {
  with_tool(() => {
    lines: [Str] = [
      `author, continued ,started,next_released,week,episode,genre,series`,
      `Ann,840,1200,2026-11-09,2026-11-02,1,fantasy,"Moth, ""II"""`,
      `Ann,714,840,2026-11-16,2026-11-09,2,fantasy,"Moth, ""II"""`,
      `Ann,0,714,,2026-11-16,3,fantasy,"Moth, ""II"""`,
      `Bo,540,900,2026-11-09,2026-11-02,1,fantasy,moth`,
      `Cy,300,500,2026-11-09,2026-11-02,1,fantasy,Moth`,
      `Cy, 240 , 400 , 2026-11-09 , 2026-11-09 , 1 , fantasy , Moth `,
    ]
    chart = chart_of(lines.join("\r\n"))
    expect chart.ranked() == [`Moth, "II"`, "Moth", "moth"]
    expect chart.of("Moth", "Readers") == "900"
    expect chart.text == saved("untidy_file.txt")
  })
}

test "bad counts give no chart, and exit with 1" with scenarios {
  with_tool(() => {
    expect run_on(one_series + "Moth,fantasy,2,2026-11-09,7,8,2026-11-16\n") == CommandResult {
      exit_code: 1,
      stderr: "fairchart: line 3: \"Moth\", episode 2: more readers continued than started\n",
    }

    expect run_on([0xff])
      == CommandResult { exit_code: 1, stderr: "fairchart: the counts aren't UTF-8 text\n" }
  })
}

test "each impossible episode is named, however long its title" with scenarios {
  with_tool(() => {
    titles = ["Moth", "x".repeat(3000)]
    rows = titles.map(title => "{title},fantasy,2,2026-11-09,7,8,2026-11-16\n")
    expect run_on(header + rows.join("")).stderr.lines() == [
      "fairchart: line 2: \"Moth\", episode 2: more readers continued than started",
      "fairchart: line 3: \"{titles[1]}\", episode 2: more readers continued than started",
    ]
  })
}

test "an impossible row is rejected even while its readers are waiting" with scenarios {
  with_tool(() => {
    var counts = header + episode_row("Ash", "drama", 1, 100, 70)
    counts += episode_row("Gorse", "drama", 7, 70, 71, week: "2026-12-28", released: "2027-01-04")
    expect run_on(counts) == CommandResult {
      exit_code: 1,
      stderr: "fairchart: line 3: \"Gorse\", episode 7: more readers continued than started\n",
    }
  })
}

test "a week that overlaps an earlier row's is rejected" with scenarios {
  with_tool(() => {
    counts = header + """
      Ash,drama,3,2026-10-11,300,200,2026-10-05
      Ash,drama,3,2026-11-02,300,200,2026-10-05
      Ash,drama,3,2026-10-05,300,200,2026-10-05

      """
    expect run_on(counts) == CommandResult {
      exit_code: 1,
      stderr: "fairchart: line 4: \"Ash\", episode 3: an earlier row's week overlaps this one\n",
    }
  })
}
