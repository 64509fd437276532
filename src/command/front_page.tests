// The front page, without a genre limit.
import server/scenarios { CommandResult }
import ../csv_rows { episode_row, example_counts, header }
import ../dates { date }
import ../main { run_on, with_tool }
import ./printed { chart_of, saved }

// A drama that came out weekly in the spring, and so is no newcomer. The readers are those who
// start each episode in turn, and then those who go on from the last.
fn spring_drama(title: Str, readers: [Int]) -> Text {
  var rows = ""
  for at in 0..readers.size - 1 {
    week = date("2026-03-02").plus_days(7 * at) else panic("that's a date")
    released = week.plus_days(8) else panic("that's a date")
    rows += episode_row(
      title,
      "drama",
      at + 1,
      readers[at],
      readers[at + 1],
      "{week}",
      "{released}",
    )
  }

  rows
}

// Both have released episode 10, so neither can stall.
fn two_veterans() -> Text {
  spring_drama("Ash", [2000, 1400, 1232, 1133, 1076, 1022, 971, 922, 876, 832])
    + spring_drama("Birch", [1500, 990, 842, 775, 736, 699, 664, 631, 599, 569])
}

// The goal is episode 4, which only Ash has released. Birch has stalled, and Cedar is new.
const young_platform = header + """
  Ash,drama,1,2026-08-24,1000,620,2026-09-06
  Ash,drama,2,2026-09-07,620,521,2026-09-16
  Ash,drama,3,2026-09-14,521,469,2026-09-26
  Birch,drama,1,2026-08-24,1000,750,2026-09-06
  Birch,drama,2,2026-09-07,750,675,2026-09-16
  Cedar,drama,1,2026-11-16,400,220,2026-11-25
  Cedar,drama,2,2026-11-23,220,176,2026-12-05

  """

test "a newcomer takes the kept seat, and stalled series are listed" with scenarios {
  with_tool(() => {
    chart = chart_of(example_counts(), "--front 2")
    expect chart.seated() == ["Iron Orchard", "Tea, Again"]
    expect chart.stalled() == ["Ninth Lantern", "Pigeon Court"]
    expect chart.text == saved("two_seats.txt")
  })
}

test "a kept seat that nobody takes is open, and a tie runs over" with scenarios {
  with_tool(() => {
    // Two newcomers qualify for the three kept seats, so four are open.
    chart = chart_of(example_counts(), "--front 6")
    expect chart.seated().size == 7
    expect chart.seated().last_items(2) == ["Small Talk", "Two Left Hooves"]
    expect chart.text == saved("six_seats.txt")
  })
}

test "one seat keeps none for newcomers, and stalling goes by the chart's goal" with scenarios {
  with_tool(() => {
    chart = chart_of(young_platform, "--front 1")
    expect chart.seated() == ["Ash"] and chart.stalled() == ["Birch"]
    expect chart.text == saved("one_seat.txt")
  })
}

test "newcomers who tie for a kept seat take no open one" with scenarios {
  with_tool(() => {
    var counts = header + two_veterans()
    counts += spring_drama("Cedar", [1800, 1116, 937, 862, 819, 778, 739, 702, 667, 634])
    counts += """
      Dawn,drama,1,2026-11-09,900,738,2026-11-16
      Dawn,drama,2,2026-11-16,738,686,2026-11-23
      Dawn,drama,3,2026-11-23,686,659,2026-11-30
      Echo,drama,1,2026-11-16,60,36,2026-11-23
      Echo,drama,2,2026-11-23,36,30,2026-11-30
      Fable,drama,1,2026-11-16,60,36,2026-11-23
      Fable,drama,2,2026-11-23,36,30,2026-11-30
      Gorse,drama,1,2026-08-10,60,36,2026-08-17
      Gorse,drama,2,2026-11-23,36,30,2026-11-30
      Haze,drama,1,2026-11-16,50,25,2026-11-23
      Haze,drama,2,2026-11-23,25,20,2026-11-30

      """

    // Dawn, Echo and Fable share the two kept seats. Gorse ties with them, but isn't new.
    chart = chart_of(counts, "--front 4")
    expect chart.seated() == ["Dawn", "Ash", "Birch", "Echo", "Fable"]
    expect chart.text == saved("tied_newcomers.txt")
  })
}

test "only releases decide who is new and who has stalled" with scenarios {
  with_tool(() => {
    var counts = header + spring_drama("Ash", [2000, 1240, 1042, 959, 911, 865, 822, 781, 742, 705])
    counts += spring_drama("Nine Out", [500, 380, 342, 315, 299, 284, 270, 256, 243])

    // A title that's a number is the age in days of that series' first or last release.
    counts += """
      Ninety,drama,1,2026-09-28,300,210,2026-10-06
      Ninety,drama,2,2026-11-23,210,181,2026-12-05
      Ninety-One,drama,1,2026-09-28,300,216,2026-10-05
      Ninety-One,drama,2,2026-11-23,216,186,2026-12-05
      Sixty,drama,1,2026-10-05,300,198,2026-10-16
      Sixty,drama,2,2026-10-26,198,168,2026-11-05
      Sixty-One,drama,1,2026-10-05,300,204,2026-10-16
      Sixty-One,drama,2,2026-10-26,204,173,2026-11-04
      Promised,drama,1,2026-10-05,300,222,2026-10-16
      Promised,drama,2,2026-10-19,222,195,2026-10-26
      Promised,drama,3,2026-12-28,195,0,2027-01-05
      Back Today,drama,1,2026-06-08,300,192,2026-06-18
      Back Today,drama,2,2026-06-15,192,161,2026-06-28
      Back Today,drama,3,2026-12-28,161,0,2027-01-04
      Reposted,drama,1,2026-11-23,300,180,2026-12-05
      Reposted,drama,2,2026-06-08,180,149,2026-06-18
      No First,drama,2,2026-11-16,300,246,2026-11-25
      No First,drama,3,2026-11-23,246,221,2026-12-02

      """

    chart = chart_of(counts, "--front 20")
    expect chart.seated_newcomers() == ["Ninety", "Sixty"]
    expect chart.stalled() == ["Nine Out", "Promised", "Sixty-One"]
    expect chart.text == saved("releases.txt")
  })
}

test "the kept seats and both limits can be changed, and 19 readers don't qualify" with scenarios {
  with_tool(() => {
    var counts = header + two_veterans()
    counts += spring_drama("Cedar", [1800, 1224, 1028, 946, 899, 854, 811, 770, 732, 695])
    counts += """
      Nineteen,drama,1,2026-11-23,19,16,2026-11-30
      Nineteen,drama,1,2026-12-28,40,30,2026-11-30
      Twenty,drama,1,2026-09-14,20,11,2026-09-26
      Resting,drama,1,2026-11-02,200,120,2026-11-15
      Resting,drama,2,2026-11-23,120,96,2026-12-04

      """

    // Twenty's only release is 100 days old. Nineteen scores higher than either who's seated.
    chart = chart_of(counts, "--front 3 --new-seats 2 --new-days 100 --stall-days 100")
    expect chart.seated_newcomers() == ["Resting", "Twenty"]
    expect chart.text == saved("changed_limits.txt")
  })
}

test "--json has the front page just after the goal" with scenarios {
  with_tool(() => {
    printed = run_on(young_platform, "--front 2 --new-seats 2 --json").stdout
    expect printed.contains(`"goal_episode":4,"front_page":{"seats":2,"new_seats":2,"seated":[`)
    expect printed == saved("front_page.json")
  })
}

test "a tied series that has stalled keeps its mark, in the text and the JSON" with scenarios {
  with_tool(() => {
    counts = header + """
      Ash,drama,1,2026-10-05,100,60,2026-10-12
      Birch,drama,1,2026-10-05,100,60,2026-12-01
      Birch,drama,2,2026-12-28,60,0,2026-12-30
      Cedar,drama,2,2026-10-05,100,10,2026-12-01

      """
    lines = run_on(counts, "--front 1").stdout.lines()
    expect lines.has("  =1  Ash     2026-10-12")
    expect lines[4].starts_with("  =1  Birch") and lines[5] == ""

    printed = run_on(counts, "--front 1 --json").stdout
    expect printed.contains(`"seated":[{"rank":1,"tied":true,"series":"Birch",`)
    expect printed.contains(
      `"stalled":[{"rank":1,"tied":true,"series":"Ash","last_release":"2026-10-12"}]`
    )
  })
}

test "with no series, the front page and the stalled say none" with scenarios {
  with_tool(() => {
    lines = run_on(header, "--front 2001").stdout.lines()
    expect lines[2] == "Front page, with 1,000 of 2,001 seats kept for newcomers: none"
    expect lines[8] == "Stalled before episode 10, so given no seat: none"
    expect run_on(header, "--front 1 --per-genre 1000").stdout.lines()[2]
      == "Front page, with 0 of 1 seat kept for newcomers and a genre limit of 1,000: none"
  })
}

test "a wrong option for the front page is named, and exits with 2" with scenarios {
  with_tool(() => {
    for (options, message) in [
      ("--front 2 --new-seats 3", "--new-seats can't be more than --front"),
      ("--new-seats 0", "--new-seats needs --front"),
      ("--new-seats 3", "--new-seats needs --front"),
      ("--new-days 90", "--new-days needs --front"),
      ("--stall-days 60", "--stall-days needs --front"),
      ("--front 0", "--front must be at least 1"),
      ("--front two", "--front has to be an integer"),
      ("--front 2 --new-seats -1", "--new-seats must be at least 0"),
      ("--front 2 --new-days -1", "--new-days must be at least 0"),
      ("--front 2 --stall-days -1", "--stall-days must be at least 0"),
      ("--per-genre 2", "--per-genre needs --front"),
      ("--front 4 --per-genre 0", "--per-genre must be at least 1"),
      ("--front 4 --per-genre -1", "--per-genre must be at least 1"),
      ("--front 4 --per-genre 1.5", "--per-genre has to be an integer"),
    ] {
      expect run_on(young_platform, options)
        == CommandResult { exit_code: 2, stderr: "fairchart: {message} (see --help)\n" }
    }
  })
}

test "the front page's options can be at their limits" with scenarios {
  with_tool(() => {
    most = Int.max_value()
    least = run_on(young_platform, "--front 1 --new-seats 0 --new-days 0 --stall-days 0")
    expect least.stdout.lines()[2..6] == [
      "Front page, with 0 of 1 seat kept for newcomers:",
      "Rank  Series  Genre  Score  Newcomer",
      "   2  Ash     drama  44.2%  no",
      "",
    ]

    options = "--front {most} --new-seats {most} --new-days {most} --stall-days {most}"
    expect run_on(young_platform, options).stdout.lines()[4..8] == [
      "   1  Birch   drama  50.0%  yes",
      "   2  Ash     drama  44.2%  yes",
      "   3  Cedar   drama  32.4%  yes",
      "",
    ]
  })
}
