// The front page with --per-genre.
import server/scenarios
import ../csv_rows { episode_row, header }
import ../main { run_on, with_tool }
import ./printed { chart_of, saved }

// An old series that's still coming out. The wait has ended only for the 5,000 who started it.
fn veteran(title: Str, genre: Str, continued: Int) -> Text {
  episode_row(title, genre, 1, 5000, continued, week: "2026-06-01", released: "2026-06-08")
    + latest_episode(title, genre, continued)
}

// A new series that's still coming out. The wait has ended only for the 800 who started it.
fn newcomer(title: Str, genre: Str, continued: Int) -> Text {
  episode_row(title, genre, 1, 800, continued) + latest_episode(title, genre, continued)
}

fn latest_episode(title: Str, genre: Str, started: Int) -> Text {
  episode_row(title, genre, 2, started, 0, week: "2026-12-21", released: "2027-01-04")
}

fn iron_orchard() -> Text { veteran("Iron Orchard", "fantasy", 4250) }

// The three best are all fantasies. Ninth Lantern ties for second if 4,100 of its readers continue.
fn six_veterans(ninth_lantern: Int = 3950) -> Text {
  iron_orchard()
    + veteran("The Salt Road", "fantasy", 4100)
    + veteran("Ninth Lantern", "fantasy", ninth_lantern)
    + veteran("Desk Goblins", "comedy", 3600)
    + veteran("Pigeon Court", "comedy", 3400)
    + veteran("Cellar Door", "horror", 3100)
}

fn fantasy_newcomers() -> Text {
  newcomer("Moth & Mortar", "fantasy", 620) + newcomer("Glass Harbor", "fantasy", 600)
}

fn three_genres() -> Text {
  others = newcomer(`"Tea, Again"`, "comedy", 530) + newcomer("Night Shift", "horror", 460)
  header + six_veterans() + fantasy_newcomers() + others
}

// Takes each series' title, its genre and how many of the 1,000 who started it continued.
fn pilots(veterans: [(Str, Str, Int)], newcomers: [(Str, Str, Int)]) -> Text {
  var counts: Text = header
  for (title, genre, continued) in veterans {
    counts += episode_row(title, genre, 1, 1000, continued, released: "2026-01-12")
  }

  for (title, genre, continued) in newcomers {
    counts += episode_row(title, genre, 1, 1000, continued)
  }

  counts
}

test "a genre has its limit of kept seats, and as many open ones" with scenarios {
  with_tool(() => {
    chart = chart_of(three_genres(), "--front 4 --per-genre 1")
    expect chart.seated() == ["Iron Orchard", "Moth & Mortar", "Desk Goblins", "Tea, Again"]
    expect chart.text == saved("one_per_genre.txt")
  })
}

test "--json has the genre limit just after the kept seats" with scenarios {
  with_tool(() => {
    printed = run_on(three_genres(), "--front 5 --new-seats 2 --per-genre 1 --json").stdout
    expect printed.contains(`"front_page":{"seats":5,"new_seats":2,"per_genre":1,"seated":[`)
    expect printed == saved("one_per_genre.json")
  })
}

test "a passed-over newcomer can win an open seat, and the stalled use no room" with scenarios {
  with_tool(() => {
    var counts: Text = header
    for (title, genre, readers, week, released) in [
      ("Moth & Mortar", "fantasy", [800, 700, 630], "2026-11-02", "2026-11-09"),
      ("Glass Harbor", "fantasy", [800, 688, 619], "2026-11-02", "2026-11-09"),
      ("The Salt Road", "fantasy", [5000, 4100, 3690], "2026-06-01", "2026-06-08"),
      ("Ninth Lantern", "fantasy", [5000, 3950, 3555], "2026-06-01", "2026-06-08"),
      ("Desk Goblins", "comedy", [5000, 3600, 3240], "2026-06-01", "2026-06-08"),
      (`"Tea, Again"`, "comedy", [800, 530, 477], "2026-11-02", "2026-11-09"),
    ] {
      counts += episode_row(title, genre, 1, readers[0], readers[1], week, released)
      counts += episode_row(title, genre, 2, readers[1], readers[2], "2026-11-16", "2026-11-23")
    }

    // This is the best fantasy, but it has stalled. So Glass Harbor gets the genre's open seat.
    counts += episode_row("Iron Orchard", "fantasy", 1, 5000, 4900, "2026-06-01", "2026-06-08")
    chart = chart_of(counts, "--front 4 --per-genre 1")
    expect chart.seated() == ["Moth & Mortar", "Glass Harbor", "Desk Goblins", "Tea, Again"]
    expect chart.text == saved("passed_over.txt")
  })
}

test "a tie takes a genre over its limit" with scenarios {
  with_tool(() => {
    counts = header + six_veterans(ninth_lantern: 4100) + veteran("Paper Crown", "fantasy", 3950)
    chart = chart_of(counts, "--front 4 --new-seats 0 --per-genre 2")
    expect chart.seated() == ["Iron Orchard", "Ninth Lantern", "The Salt Road", "Desk Goblins"]
    expect chart.text == saved("tie_in_genre.txt")
  })
}

test "with every genre full, the page is short" with scenarios {
  with_tool(() => {
    chart = chart_of(header + six_veterans(), "--front 6 --per-genre 2")
    expect chart.seated().size == 5 and not chart.seated().has("Ninth Lantern")
    expect chart.text == saved("short_page.txt")
  })
}

test "a tie for the last seat doesn't seat a series whose genre is full" with scenarios {
  with_tool(() => {
    var counts = header + iron_orchard() + veteran("The Salt Road", "fantasy", 3600)
    counts += veteran("Desk Goblins", "comedy", 3600) + veteran("Cellar Door", "horror", 3600)
    counts += veteran("Long Division", "drama", 3100)

    chart = chart_of(counts, "--front 2 --new-seats 0 --per-genre 1")
    expect chart.of("The Salt Road", "Rank") == chart.of("Desk Goblins", "Rank")
    expect chart.seated() == ["Iron Orchard", "Cellar Door", "Desk Goblins"]
    expect chart.text == saved("tie_for_last_seat.txt")
  })
}

test "newcomers get all their kept seats, even if they're of one genre" with scenarios {
  with_tool(() => {
    chart = chart_of(header + six_veterans() + fantasy_newcomers(), "--front 4 --per-genre 1")
    expect chart.seated_newcomers() == ["Moth & Mortar", "Glass Harbor"]
    expect chart.text == saved("limit_gives_way.txt")
  })
}

test "with more kept seats than newcomers, the limit leaves none of them off" with scenarios {
  with_tool(() => {
    counts = pilots(
      veterans: [("Ash", "comedy", 950), ("Birch", "drama", 940), ("Cedar", "horror", 930)],
      newcomers: [("Dawn", "fantasy", 800), ("Echo", "fantasy", 790), ("Fable", "fantasy", 780)],
    )

    chart = chart_of(counts, "--front 4 --new-seats 4 --per-genre 1")
    expect chart.seated_newcomers() == ["Dawn", "Echo", "Fable"]
    expect chart.text == saved("few_newcomers.txt")
  })
}

test "when the limit gives way, its winners stay and a tie for the seat left runs over"
    with scenarios {
  with_tool(() => {
    counts = pilots(
      veterans: [
        ("Ash", "comedy", 900),
        ("Birch", "comedy", 880),
        ("Cedar", "drama", 860),
        ("Dawn", "horror", 840),
      ],
      newcomers: [
        ("Echo", "fantasy", 800),
        ("Fable", "fantasy", 780),
        ("Gorse", "fantasy", 780),
        ("Haze", "fantasy", 760),
        ("Iris", "drama", 700),
      ],
    )

    // Echo and Iris win kept seats within the limit, though Haze scores higher than Iris.
    chart = chart_of(counts, "--front 5 --new-seats 3 --per-genre 1")
    expect chart.seated() == ["Ash", "Cedar", "Echo", "Fable", "Gorse", "Iris"]
    expect chart.text == saved("tie_as_limit_gives_way.txt")
  })
}
