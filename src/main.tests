// These tests run the real main on a simulated machine.
import json
import server/scenarios { CommandResult, run_command }
import ./csv_rows { example_counts, header }

const one_series = header + "Moth,fantasy,1,2026-11-02,10,7,2026-11-09\n"
const example_chart: [u8] = embed "../examples/chart.txt"

pub fn with_tool(scene: fn()) {
  scenarios.run(main, autostart: false, files: [("counts.csv", one_series)], scene)
}

pub fn run_on(input: [u8], options: Str = "") -> CommandResult {
  run_command("--as-of 2027-01-04 {options}", input: input)
}

test "the example gives its chart" with scenarios {
  with_tool(() => {
    expect run_on(example_counts()) == CommandResult { stdout: example_chart.utf8_lossy() }
  })
}

test "counts come from a file or from standard input" with scenarios {
  with_tool(() => {
    expect run_on(one_series).stdout.contains("   1  Moth")
    expect run_on("", "counts.csv") == run_on(one_series)
  })
}

test "bad counts give no chart, and exit with 1" with scenarios {
  with_tool(() => {
    expect run_on(one_series + "Moth,fantasy,2,2026-11-09,7,8,2026-11-16\n") == CommandResult {
      exit_code: 1,
      stderr: "fairchart: line 3: \"Moth\", episode 2: more readers continued than started\n",
    }

    expect run_on([0xff])
      == CommandResult { exit_code: 1, stderr: "fairchart: the counts aren't UTF-8 text\n" }
  })
}

test "each impossible episode is named, however long its title" with scenarios {
  with_tool(() => {
    titles = ["Moth", "x".repeat(3000)]
    rows = titles.map(title => "{title},fantasy,2,2026-11-09,7,8,2026-11-16\n")
    expect run_on(header + rows.join("")).stderr.lines() == [
      "fairchart: line 2: \"Moth\", episode 2: more readers continued than started",
      "fairchart: line 3: \"{titles[1]}\", episode 2: more readers continued than started",
    ]
  })
}

test "a missing file exits with 2" with scenarios {
  with_tool(() => {
    expect run_on("", "x")
      == CommandResult { exit_code: 2, stderr: "fairchart: \"x\": no such file or folder\n" }
  })
}

test "the wait can be changed" with scenarios {
  with_tool(() => {
    expect run_on(one_series, "--wait 55").stdout.contains("   1  Moth")
    expect run_on(one_series, "--wait 56").stdout.contains("reach episode 10: none")
    expect run_on(one_series, "--wait -1").exit_code == 2
  })
}

test "the day of the counts has to be given" with scenarios {
  with_tool(() => {
    expect run_command("counts.csv")
      == CommandResult { exit_code: 2, stderr: "fairchart: --as-of is needed (see --help)\n" }
  })
}

test "a file with no rows gives an empty chart" with scenarios {
  with_tool(() => {
    expect run_on(header).stdout == """
      Fair chart as of 2027-01-04, giving readers 14 days to continue

      Ranked by a cautious estimate of the share who reach episode 10: none

      Not ranked, as no reader's wait has ended on episodes 1 to 9: none

      Episodes after which unusually many readers leave: none

      Typical share who continue, by episode: none

      """
  })
}

test "a title can't add a line to the chart or to a message" with scenarios {
  with_tool(() => {
    title = "\"Moth\n1 Fake\u{1b}[2J\""
    charted = run_on(header + "{title},fantasy,1,2026-11-02,10,7,2026-11-09\n").stdout
    expect charted.lines().size == run_on(one_series).stdout.lines().size
    expect not charted.contains("\u{1b}")

    rejected = run_on(header + "{title},fantasy,1,2026-11-02,10,11,2026-11-09\n").stderr
    expect rejected.lines().size == 1 and not rejected.contains("\u{1b}")
  })
}

test "--json gives the same chart for programs" with scenarios {
  with_tool(() => {
    printed = run_on(example_counts(), "--json").stdout
    document = json.parse(printed)
    expect document.at("ranked")
        .items()
        .map(item => (item.at("rank").int(), item.at("tied").bool()))
      == [1, 2, 3, 4, 5, 6, 7, 7, 9].map(rank => (rank, rank == 7))
    for part in [
      `{"as_of":"2027-01-04","wait_days":14,"goal_episode":10,"ranked":[{"rank":1,"tied":false,`,
      `"series":"Iron Orchard","genre":"fantasy","score":0.362,"expected":0.366,"episodes":9,"readers":48000}`,
      `"unranked":[{"series":"Cellar Door","genre":"horror"}]`,
      `[{"series":"The Salt Road","episode":6,"readers":4155,"lost":1601,"typical_loss":0.059}]`,
      `{"genre":"comedy","episodes":"2","continuing":0.8372,"strength":61.6}`,
    ] {
      expect printed.contains(part)
    }
  })
}

test "a week that overlaps an earlier row's is rejected" with scenarios {
  with_tool(() => {
    counts = header + """
      Ash,drama,3,2026-10-11,300,200,2026-10-05
      Ash,drama,3,2026-11-02,300,200,2026-10-05
      Ash,drama,3,2026-10-05,300,200,2026-10-05

      """
    expect run_on(counts) == CommandResult {
      exit_code: 1,
      stderr: "fairchart: line 4: \"Ash\", episode 3: an earlier row's week overlaps this one\n",
    }
  })
}

test "a young platform is scored as far as it has evidence" with scenarios {
  with_tool(() => {
    counts = header + """
      Ash,drama,1,2026-12-07,30000,21000,2026-12-07
      Ash,drama,1,2026-12-14,20000,14000,2026-12-07
      Ash,drama,2,2026-12-10,35000,9000,2026-12-28
      Birch,drama,1,2026-12-09,50000,15000,2026-12-07
      Birch,drama,6,2026-12-28,900,0,
      Cedar,drama,12,2026-10-05,400,380,2026-10-05

      """
    expect run_on(counts).stdout == """
      Fair chart as of 2027-01-04, giving readers 14 days to continue

      Ranked by a cautious estimate of the share who reach episode 2:
      Rank  Series  Genre  Score  Expected  Episodes  Readers
         1  Ash     drama  69.6%     70.0%    1 of 1   50,000
         2  Birch   drama  29.6%     30.0%    1 of 1   50,000

      Not ranked, as no reader's wait has ended on episodes 1 to 9:
      Series  Genre
      Cedar   drama

      Episodes after which unusually many readers leave:
      Series  Episode  Readers   Left  Typical
      Birch         1   50,000  70.0%    50.0%

      Typical share who continue, by episode:
      Genre      1      2      3    4-5    6-9  10-19    20+
      drama  50.0%  50.0%  50.0%  50.0%  50.0%  73.6%  73.6%

      """
  })
}

test "with no evidence the goal is episode 10, and the JSON gives it" with scenarios {
  with_tool(() => {
    stages = ["1", "2", "3", "4-5", "6-9", "10-19", "20+"].map(episodes => {
      `{"genre":"drama","episodes":"` + episodes + `","continuing":0.5,"strength":2}`
    })

    expect run_on(header + "Ash,drama,1,2026-12-28,500,200,2026-12-28\n", "--json").stdout
      == `{"as_of":"2027-01-04","wait_days":14,"goal_episode":10,"ranked":[],`
        + `"unranked":[{"series":"Ash","genre":"drama"}],"drops":[],`
        + `"patterns":[`
        + stages.join(",")
        + "]}\n"
  })
}

test "a newcomer takes the kept seat, and stalled series are listed" with scenarios {
  with_tool(() => {
    expect run_on(example_counts(), "--front 2").stdout == """
      Fair chart as of 2027-01-04, giving readers 14 days to continue

      Front page, with 1 of 2 seats kept for newcomers:
      Rank  Series        Genre    Score  Newcomer
         1  Iron Orchard  fantasy  36.2%  no
         3  Tea, Again    comedy   30.5%  yes

      Ranked by a cautious estimate of the share who reach episode 10:
      Rank  Series           Genre    Score  Expected  Episodes  Readers
         1  Iron Orchard     fantasy  36.2%     36.6%    9 of 9   48,000
         2  Desk Goblins     comedy   32.5%     33.0%    9 of 9   31,000
         3  Tea, Again       comedy   30.5%     35.9%    6 of 9    1,400
         4  Moth & Mortar    fantasy  28.1%     37.5%    2 of 9      180
         5  The Salt Road    fantasy  24.8%     25.6%    9 of 9    9,000
         6  Ninth Lantern    fantasy  20.7%     24.8%    7 of 9    2,200
        =7  Small Talk       comedy   19.8%     31.3%    1 of 9        4
        =7  Two Left Hooves  comedy   19.8%     31.3%    1 of 9        4
         9  Pigeon Court     comedy   19.2%     23.5%    4 of 9      800

      Not ranked, as no reader's wait has ended on episodes 1 to 9:
      Series       Genre
      Cellar Door  horror

      Stalled before episode 10, so given no seat:
      Rank  Series         Last release
         6  Ninth Lantern  2026-10-26
         9  Pigeon Court   2026-10-12

      Episodes after which unusually many readers leave:
      Series         Episode  Readers   Left  Typical
      The Salt Road        6    4,155  38.5%     5.9%

      Typical share who continue, by episode:
      Genre        1      2      3    4-5    6-9  10-19    20+
      comedy   52.2%  83.7%  92.3%  95.4%  94.1%  97.0%  97.0%
      fantasy  64.0%  83.2%  90.3%  93.3%  92.7%  97.0%  97.0%
      horror   58.7%  82.7%  91.2%  94.3%  94.1%  97.0%  97.0%

      """
  })
}

test "a kept seat that nobody takes is open, and a tie runs over" with scenarios {
  with_tool(() => {
    expect run_on(example_counts(), "--front 6").stdout == """
      Fair chart as of 2027-01-04, giving readers 14 days to continue

      Front page, with 3 of 6 seats kept for newcomers:
      Rank  Series           Genre    Score  Newcomer
         1  Iron Orchard     fantasy  36.2%  no
         2  Desk Goblins     comedy   32.5%  no
         3  Tea, Again       comedy   30.5%  yes
         4  Moth & Mortar    fantasy  28.1%  yes
         5  The Salt Road    fantasy  24.8%  no
        =7  Small Talk       comedy   19.8%  yes
        =7  Two Left Hooves  comedy   19.8%  yes

      Ranked by a cautious estimate of the share who reach episode 10:
      Rank  Series           Genre    Score  Expected  Episodes  Readers
         1  Iron Orchard     fantasy  36.2%     36.6%    9 of 9   48,000
         2  Desk Goblins     comedy   32.5%     33.0%    9 of 9   31,000
         3  Tea, Again       comedy   30.5%     35.9%    6 of 9    1,400
         4  Moth & Mortar    fantasy  28.1%     37.5%    2 of 9      180
         5  The Salt Road    fantasy  24.8%     25.6%    9 of 9    9,000
         6  Ninth Lantern    fantasy  20.7%     24.8%    7 of 9    2,200
        =7  Small Talk       comedy   19.8%     31.3%    1 of 9        4
        =7  Two Left Hooves  comedy   19.8%     31.3%    1 of 9        4
         9  Pigeon Court     comedy   19.2%     23.5%    4 of 9      800

      Not ranked, as no reader's wait has ended on episodes 1 to 9:
      Series       Genre
      Cellar Door  horror

      Stalled before episode 10, so given no seat:
      Rank  Series         Last release
         6  Ninth Lantern  2026-10-26
         9  Pigeon Court   2026-10-12

      Episodes after which unusually many readers leave:
      Series         Episode  Readers   Left  Typical
      The Salt Road        6    4,155  38.5%     5.9%

      Typical share who continue, by episode:
      Genre        1      2      3    4-5    6-9  10-19    20+
      comedy   52.2%  83.7%  92.3%  95.4%  94.1%  97.0%  97.0%
      fantasy  64.0%  83.2%  90.3%  93.3%  92.7%  97.0%  97.0%
      horror   58.7%  82.7%  91.2%  94.3%  94.1%  97.0%  97.0%

      """
  })
}

const young_platform = header + """
  Ash,drama,1,2026-08-24,1000,620,2026-09-06
  Ash,drama,2,2026-09-07,620,521,2026-09-16
  Ash,drama,3,2026-09-14,521,469,2026-09-26
  Birch,drama,1,2026-08-24,1000,750,2026-09-06
  Birch,drama,2,2026-09-07,750,675,2026-09-16
  Cedar,drama,1,2026-11-16,400,220,2026-11-25
  Cedar,drama,2,2026-11-23,220,176,2026-12-05

  """

test "one seat keeps none for newcomers, and stalling goes by the chart's goal" with scenarios {
  with_tool(() => {
    expect run_on(young_platform, "--front 1").stdout == """
      Fair chart as of 2027-01-04, giving readers 14 days to continue

      Front page, with 0 of 1 seat kept for newcomers:
      Rank  Series  Genre  Score  Newcomer
         2  Ash     drama  44.2%  no

      Ranked by a cautious estimate of the share who reach episode 4:
      Rank  Series  Genre  Score  Expected  Episodes  Readers
         1  Birch   drama  50.0%     58.0%    2 of 3    1,000
         2  Ash     drama  44.2%     46.8%    3 of 3    1,000
         3  Cedar   drama  32.4%     38.5%    2 of 3      400

      Not ranked, as no reader's wait has ended on episodes 1 to 9: none

      Stalled before episode 4, so given no seat:
      Rank  Series  Last release
         1  Birch   2026-09-16

      Episodes after which unusually many readers leave: none

      Typical share who continue, by episode:
      Genre      1      2      3    4-5    6-9  10-19    20+
      drama  63.4%  83.8%  86.4%  86.4%  86.4%  86.4%  86.4%

      """
  })
}

test "with no series, the front page and the stalled say none" with scenarios {
  with_tool(() => {
    lines = run_on(header, "--front 2001").stdout.lines()
    expect lines[2] == "Front page, with 1,000 of 2,001 seats kept for newcomers: none"
    expect lines[8] == "Stalled before episode 10, so given no seat: none"
    expect run_on(header, "--front 1 --per-genre 1000").stdout.lines()[2]
      == "Front page, with 0 of 1 seat kept for newcomers and a genre limit of 1,000: none"
  })
}

test "a wrong option for the front page is named, and exits with 2" with scenarios {
  with_tool(() => {
    for (options, message) in [
      ("--front 2 --new-seats 3", "--new-seats can't be more than --front"),
      ("--new-seats 0", "--new-seats needs --front"),
      ("--new-seats 3", "--new-seats needs --front"),
      ("--new-days 90", "--new-days needs --front"),
      ("--stall-days 60", "--stall-days needs --front"),
      ("--front 0", "--front must be at least 1"),
      ("--front two", "--front has to be an integer"),
      ("--front 2 --new-seats -1", "--new-seats must be at least 0"),
      ("--front 2 --new-days -1", "--new-days must be at least 0"),
      ("--front 2 --stall-days -1", "--stall-days must be at least 0"),
      ("--per-genre 2", "--per-genre needs --front"),
      ("--front 4 --per-genre 0", "--per-genre must be at least 1"),
      ("--front 4 --per-genre -1", "--per-genre must be at least 1"),
      ("--front 4 --per-genre 1.5", "--per-genre has to be an integer"),
    ] {
      expect run_on(young_platform, options)
        == CommandResult { exit_code: 2, stderr: "fairchart: {message} (see --help)\n" }
    }
  })
}

test "the front page's options can be at their limits" with scenarios {
  with_tool(() => {
    most = Int.max_value()
    least = run_on(young_platform, "--front 1 --new-seats 0 --new-days 0 --stall-days 0")
    expect least.stdout.lines()[2..6] == [
      "Front page, with 0 of 1 seat kept for newcomers:",
      "Rank  Series  Genre  Score  Newcomer",
      "   2  Ash     drama  44.2%  no",
      "",
    ]

    options = "--front {most} --new-seats {most} --new-days {most} --stall-days {most}"
    expect run_on(young_platform, options).stdout.lines()[4..8] == [
      "   1  Birch   drama  50.0%  yes",
      "   2  Ash     drama  44.2%  yes",
      "   3  Cedar   drama  32.4%  yes",
      "",
    ]
  })
}

test "--json has the front page just after the goal" with scenarios {
  with_tool(() => {
    parts: [Str] = [
      `{"as_of":"2027-01-04","wait_days":14,"goal_episode":4,`,
      `"front_page":{"seats":2,"new_seats":2,`,
      `"seated":[{"rank":2,"tied":false,"series":"Ash","genre":"drama","score":0.442,`,
      `"newcomer":false},`,
      `{"rank":3,"tied":false,"series":"Cedar","genre":"drama","score":0.324,`,
      `"newcomer":true}],`,
      `"stalled":[{"rank":1,"tied":false,"series":"Birch","last_release":"2026-09-16"}]},`,
      `"ranked":[{"rank":1,"tied":false,"series":"Birch","genre":"drama","score":0.5,`,
      `"expected":0.5802,"episodes":2,"readers":1000},`,
      `{"rank":2,"tied":false,"series":"Ash","genre":"drama","score":0.442,"expected":0.4683,`,
      `"episodes":3,"readers":1000},`,
      `{"rank":3,"tied":false,"series":"Cedar","genre":"drama","score":0.324,`,
      `"expected":0.3849,"episodes":2,"readers":400}],`,
      `"unranked":[],"drops":[],`,
      `"patterns":[{"genre":"drama","episodes":"1","continuing":0.6336,"strength":15.5},`,
      `{"genre":"drama","episodes":"2","continuing":0.8382,"strength":34.4},`,
      `{"genre":"drama","episodes":"3","continuing":0.8642,"strength":23.6},`,
      `{"genre":"drama","episodes":"4-5","continuing":0.8642,"strength":23.6},`,
      `{"genre":"drama","episodes":"6-9","continuing":0.8642,"strength":23.6},`,
      `{"genre":"drama","episodes":"10-19","continuing":0.8642,"strength":23.6},`,
      `{"genre":"drama","episodes":"20+","continuing":0.8642,"strength":23.6}]}`,
    ]
    expect run_on(young_platform, "--front 2 --new-seats 2 --json").stdout == parts.join("") + "\n"
  })
}

test "a tied series that has stalled keeps its mark, in the text and the JSON" with scenarios {
  with_tool(() => {
    counts = header + """
      Ash,drama,1,2026-10-05,100,60,2026-10-12
      Birch,drama,1,2026-10-05,100,60,2026-12-01
      Birch,drama,2,2026-12-28,60,0,2026-12-30
      Cedar,drama,2,2026-10-05,100,10,2026-12-01

      """
    lines = run_on(counts, "--front 1").stdout.lines()
    expect lines.has("  =1  Ash     2026-10-12")
    expect lines[4].starts_with("  =1  Birch") and lines[5] == ""

    printed = run_on(counts, "--front 1 --json").stdout
    expect printed.contains(`"seated":[{"rank":1,"tied":true,"series":"Birch",`)
    expect printed.contains(
      `"stalled":[{"rank":1,"tied":true,"series":"Ash","last_release":"2026-10-12"}]`
    )
  })
}

test "newcomers who tie for a kept seat take no open one" with scenarios {
  with_tool(() => {
    counts = header + """
      Ash,drama,1,2026-03-02,2000,1400,2026-03-10
      Ash,drama,2,2026-03-09,1400,1232,2026-03-17
      Ash,drama,3,2026-03-16,1232,1133,2026-03-24
      Ash,drama,4,2026-03-23,1133,1076,2026-03-31
      Ash,drama,5,2026-03-30,1076,1022,2026-04-07
      Ash,drama,6,2026-04-06,1022,971,2026-04-14
      Ash,drama,7,2026-04-13,971,922,2026-04-21
      Ash,drama,8,2026-04-20,922,876,2026-04-28
      Ash,drama,9,2026-04-27,876,832,2026-05-05
      Birch,drama,1,2026-03-02,1500,990,2026-03-10
      Birch,drama,2,2026-03-09,990,842,2026-03-17
      Birch,drama,3,2026-03-16,842,775,2026-03-24
      Birch,drama,4,2026-03-23,775,736,2026-03-31
      Birch,drama,5,2026-03-30,736,699,2026-04-07
      Birch,drama,6,2026-04-06,699,664,2026-04-14
      Birch,drama,7,2026-04-13,664,631,2026-04-21
      Birch,drama,8,2026-04-20,631,599,2026-04-28
      Birch,drama,9,2026-04-27,599,569,2026-05-05
      Cedar,drama,1,2026-03-02,1800,1116,2026-03-10
      Cedar,drama,2,2026-03-09,1116,937,2026-03-17
      Cedar,drama,3,2026-03-16,937,862,2026-03-24
      Cedar,drama,4,2026-03-23,862,819,2026-03-31
      Cedar,drama,5,2026-03-30,819,778,2026-04-07
      Cedar,drama,6,2026-04-06,778,739,2026-04-14
      Cedar,drama,7,2026-04-13,739,702,2026-04-21
      Cedar,drama,8,2026-04-20,702,667,2026-04-28
      Cedar,drama,9,2026-04-27,667,634,2026-05-05
      Dawn,drama,1,2026-11-09,900,738,2026-11-16
      Dawn,drama,2,2026-11-16,738,686,2026-11-23
      Dawn,drama,3,2026-11-23,686,659,2026-11-30
      Echo,drama,1,2026-11-16,60,36,2026-11-23
      Echo,drama,2,2026-11-23,36,30,2026-11-30
      Fable,drama,1,2026-11-16,60,36,2026-11-23
      Fable,drama,2,2026-11-23,36,30,2026-11-30
      Gorse,drama,1,2026-08-10,60,36,2026-08-17
      Gorse,drama,2,2026-11-23,36,30,2026-11-30
      Haze,drama,1,2026-11-16,50,25,2026-11-23
      Haze,drama,2,2026-11-23,25,20,2026-11-30

      """
    expect run_on(counts, "--front 4").stdout == """
      Fair chart as of 2027-01-04, giving readers 14 days to continue

      Front page, with 2 of 4 seats kept for newcomers:
      Rank  Series  Genre  Score  Newcomer
         1  Dawn    drama  46.1%  yes
         2  Ash     drama  39.6%  no
         3  Birch   drama  35.8%  no
        =5  Echo    drama  28.2%  yes
        =5  Fable   drama  28.2%  yes

      Ranked by a cautious estimate of the share who reach episode 10:
      Rank  Series  Genre  Score  Expected  Episodes  Readers
         1  Dawn    drama  46.1%     51.4%    3 of 9      900
         2  Ash     drama  39.6%     41.4%    9 of 9    2,000
         3  Birch   drama  35.8%     37.8%    9 of 9    1,500
         4  Cedar   drama  33.4%     35.2%    9 of 9    1,800
        =5  Echo    drama  28.2%     34.6%    2 of 9       60
        =5  Fable   drama  28.2%     34.6%    2 of 9       60
        =5  Gorse   drama  28.2%     34.6%    2 of 9       60
         8  Haze    drama  24.3%     30.7%    2 of 9       50

      Not ranked, as no reader's wait has ended on episodes 1 to 9: none

      Stalled before episode 10, so given no seat: none

      Episodes after which unusually many readers leave: none

      Typical share who continue, by episode:
      Genre      1      2      3    4-5    6-9  10-19    20+
      drama  64.7%  86.0%  92.7%  94.5%  94.6%  94.6%  94.6%

      """
  })
}

test "only releases decide who is new and who has stalled" with scenarios {
  with_tool(() => {
    counts = header + """
      Ash,drama,1,2026-03-02,2000,1240,2026-03-10
      Ash,drama,2,2026-03-09,1240,1042,2026-03-17
      Ash,drama,3,2026-03-16,1042,959,2026-03-24
      Ash,drama,4,2026-03-23,959,911,2026-03-31
      Ash,drama,5,2026-03-30,911,865,2026-04-07
      Ash,drama,6,2026-04-06,865,822,2026-04-14
      Ash,drama,7,2026-04-13,822,781,2026-04-21
      Ash,drama,8,2026-04-20,781,742,2026-04-28
      Ash,drama,9,2026-04-27,742,705,2026-05-05
      Ninety,drama,1,2026-09-28,300,210,2026-10-06
      Ninety,drama,2,2026-11-23,210,181,2026-12-05
      Ninety-One,drama,1,2026-09-28,300,216,2026-10-05
      Ninety-One,drama,2,2026-11-23,216,186,2026-12-05
      Sixty,drama,1,2026-10-05,300,198,2026-10-16
      Sixty,drama,2,2026-10-26,198,168,2026-11-05
      Sixty-One,drama,1,2026-10-05,300,204,2026-10-16
      Sixty-One,drama,2,2026-10-26,204,173,2026-11-04
      Promised,drama,1,2026-10-05,300,222,2026-10-16
      Promised,drama,2,2026-10-19,222,195,2026-10-26
      Promised,drama,3,2026-12-28,195,0,2027-01-05
      Back Today,drama,1,2026-06-08,300,192,2026-06-18
      Back Today,drama,2,2026-06-15,192,161,2026-06-28
      Back Today,drama,3,2026-12-28,161,0,2027-01-04
      Reposted,drama,1,2026-11-23,300,180,2026-12-05
      Reposted,drama,2,2026-06-08,180,149,2026-06-18
      No First,drama,2,2026-11-16,300,246,2026-11-25
      No First,drama,3,2026-11-23,246,221,2026-12-02
      Nine Out,drama,1,2026-03-02,500,380,2026-03-10
      Nine Out,drama,2,2026-03-09,380,342,2026-03-17
      Nine Out,drama,3,2026-03-16,342,315,2026-03-24
      Nine Out,drama,4,2026-03-23,315,299,2026-03-31
      Nine Out,drama,5,2026-03-30,299,284,2026-04-07
      Nine Out,drama,6,2026-04-06,284,270,2026-04-14
      Nine Out,drama,7,2026-04-13,270,256,2026-04-21
      Nine Out,drama,8,2026-04-20,256,243,2026-04-28

      """
    expect run_on(counts, "--front 20").stdout == """
      Fair chart as of 2027-01-04, giving readers 14 days to continue

      Front page, with 10 of 20 seats kept for newcomers:
      Rank  Series      Genre  Score  Newcomer
         3  Ninety-One  drama  34.5%  no
         4  Ninety      drama  33.7%  yes
         5  Ash         drama  33.5%  no
         7  Sixty       drama  31.7%  yes
         8  Back Today  drama  30.7%  no
         9  No First    drama  29.9%  no
        10  Reposted    drama  28.8%  no

      Ranked by a cautious estimate of the share who reach episode 10:
      Rank  Series      Genre  Score  Expected  Episodes  Readers
         1  Nine Out    drama  40.9%     44.4%    8 of 9      500
         2  Promised    drama  35.8%     41.0%    2 of 9      300
         3  Ninety-One  drama  34.5%     39.6%    2 of 9      300
         4  Ninety      drama  33.7%     38.7%    2 of 9      300
         5  Ash         drama  33.5%     35.2%    9 of 9    2,000
         6  Sixty-One   drama  32.5%     37.4%    2 of 9      300
         7  Sixty       drama  31.7%     36.5%    2 of 9      300
         8  Back Today  drama  30.7%     35.3%    2 of 9      300
         9  No First    drama  29.9%     36.1%    2 of 9      300
        10  Reposted    drama  28.8%     33.3%    2 of 9      300

      Not ranked, as no reader's wait has ended on episodes 1 to 9: none

      Stalled before episode 10, so given no seat:
      Rank  Series     Last release
         1  Nine Out   2026-04-28
         2  Promised   2026-10-26
         6  Sixty-One  2026-11-04

      Episodes after which unusually many readers leave: none

      Typical share who continue, by episode:
      Genre      1      2      3    4-5    6-9  10-19    20+
      drama  67.9%  85.0%  91.0%  94.4%  94.5%  94.5%  94.5%

      """
  })
}

test "the kept seats and both limits can be changed, and 19 readers don't qualify" with scenarios {
  with_tool(() => {
    counts = header + """
      Ash,drama,1,2026-03-02,2000,1400,2026-03-10
      Ash,drama,2,2026-03-09,1400,1232,2026-03-17
      Ash,drama,3,2026-03-16,1232,1133,2026-03-24
      Ash,drama,4,2026-03-23,1133,1076,2026-03-31
      Ash,drama,5,2026-03-30,1076,1022,2026-04-07
      Ash,drama,6,2026-04-06,1022,971,2026-04-14
      Ash,drama,7,2026-04-13,971,922,2026-04-21
      Ash,drama,8,2026-04-20,922,876,2026-04-28
      Ash,drama,9,2026-04-27,876,832,2026-05-05
      Birch,drama,1,2026-03-02,1500,990,2026-03-10
      Birch,drama,2,2026-03-09,990,842,2026-03-17
      Birch,drama,3,2026-03-16,842,775,2026-03-24
      Birch,drama,4,2026-03-23,775,736,2026-03-31
      Birch,drama,5,2026-03-30,736,699,2026-04-07
      Birch,drama,6,2026-04-06,699,664,2026-04-14
      Birch,drama,7,2026-04-13,664,631,2026-04-21
      Birch,drama,8,2026-04-20,631,599,2026-04-28
      Birch,drama,9,2026-04-27,599,569,2026-05-05
      Cedar,drama,1,2026-03-02,1800,1224,2026-03-10
      Cedar,drama,2,2026-03-09,1224,1028,2026-03-17
      Cedar,drama,3,2026-03-16,1028,946,2026-03-24
      Cedar,drama,4,2026-03-23,946,899,2026-03-31
      Cedar,drama,5,2026-03-30,899,854,2026-04-07
      Cedar,drama,6,2026-04-06,854,811,2026-04-14
      Cedar,drama,7,2026-04-13,811,770,2026-04-21
      Cedar,drama,8,2026-04-20,770,732,2026-04-28
      Cedar,drama,9,2026-04-27,732,695,2026-05-05
      Nineteen,drama,1,2026-11-23,19,16,2026-11-30
      Nineteen,drama,1,2026-12-28,40,30,2026-11-30
      Twenty,drama,1,2026-09-14,20,11,2026-09-26
      Resting,drama,1,2026-11-02,200,120,2026-11-15
      Resting,drama,2,2026-11-23,120,96,2026-12-04

      """
    expect run_on(counts, "--front 3 --new-seats 2 --new-days 100 --stall-days 100").stdout == """
      Fair chart as of 2027-01-04, giving readers 14 days to continue

      Front page, with 2 of 3 seats kept for newcomers:
      Rank  Series   Genre  Score  Newcomer
         1  Ash      drama  39.5%  no
         5  Resting  drama  28.0%  yes
         6  Twenty   drama  27.9%  yes

      Ranked by a cautious estimate of the share who reach episode 10:
      Rank  Series    Genre  Score  Expected  Episodes  Readers
         1  Ash       drama  39.5%     41.3%    9 of 9    2,000
         2  Cedar     drama  36.6%     38.4%    9 of 9    1,800
         3  Birch     drama  35.7%     37.7%    9 of 9    1,500
         4  Nineteen  drama  31.7%     38.6%    1 of 9       19
         5  Resting   drama  28.0%     32.8%    2 of 9      200
         6  Twenty    drama  27.9%     34.5%    1 of 9       20

      Not ranked, as no reader's wait has ended on episodes 1 to 9: none

      Stalled before episode 10, so given no seat: none

      Episodes after which unusually many readers leave: none

      Typical share who continue, by episode:
      Genre      1      2      3    4-5    6-9  10-19    20+
      drama  65.2%  84.4%  91.5%  94.5%  94.5%  94.5%  94.5%

      """
  })
}

const three_genres = header + """
  Iron Orchard,fantasy,1,2026-06-01,5000,4250,2026-06-08
  Iron Orchard,fantasy,2,2026-12-21,4250,0,2027-01-04
  The Salt Road,fantasy,1,2026-06-01,5000,4100,2026-06-08
  The Salt Road,fantasy,2,2026-12-21,4100,0,2027-01-04
  Ninth Lantern,fantasy,1,2026-06-01,5000,3950,2026-06-08
  Ninth Lantern,fantasy,2,2026-12-21,3950,0,2027-01-04
  Desk Goblins,comedy,1,2026-06-01,5000,3600,2026-06-08
  Desk Goblins,comedy,2,2026-12-21,3600,0,2027-01-04
  Pigeon Court,comedy,1,2026-06-01,5000,3400,2026-06-08
  Pigeon Court,comedy,2,2026-12-21,3400,0,2027-01-04
  Cellar Door,horror,1,2026-06-01,5000,3100,2026-06-08
  Cellar Door,horror,2,2026-12-21,3100,0,2027-01-04
  Moth & Mortar,fantasy,1,2026-11-02,800,620,2026-11-09
  Moth & Mortar,fantasy,2,2026-12-21,620,0,2027-01-04
  Glass Harbor,fantasy,1,2026-11-02,800,600,2026-11-09
  Glass Harbor,fantasy,2,2026-12-21,600,0,2027-01-04
  "Tea, Again",comedy,1,2026-11-02,800,530,2026-11-09
  "Tea, Again",comedy,2,2026-12-21,530,0,2027-01-04
  Night Shift,horror,1,2026-11-02,800,460,2026-11-09
  Night Shift,horror,2,2026-12-21,460,0,2027-01-04

  """

test "a genre has its limit of kept seats, and as many open ones" with scenarios {
  with_tool(() => {
    expect run_on(three_genres, "--front 4 --per-genre 1").stdout == """
      Fair chart as of 2027-01-04, giving readers 14 days to continue

      Front page, with 2 of 4 seats kept for newcomers and a genre limit of 1:
      Rank  Series         Genre    Score  Newcomer
         1  Iron Orchard   fantasy  84.0%  no
         4  Moth & Mortar  fantasy  75.2%  yes
         6  Desk Goblins   comedy   70.9%  no
         8  Tea, Again     comedy   63.7%  yes

      Ranked by a cautious estimate of the share who reach episode 2:
      Rank  Series         Genre    Score  Expected  Episodes  Readers
         1  Iron Orchard   fantasy  84.0%     84.9%    1 of 1    5,000
         2  The Salt Road  fantasy  81.0%     82.0%    1 of 1    5,000
         3  Ninth Lantern  fantasy  78.0%     79.0%    1 of 1    5,000
         4  Moth & Mortar  fantasy  75.2%     77.6%    1 of 1      800
         5  Glass Harbor   fantasy  72.8%     75.3%    1 of 1      800
         6  Desk Goblins   comedy   70.9%     72.0%    1 of 1    5,000
         7  Pigeon Court   comedy   66.9%     68.0%    1 of 1    5,000
         8  Tea, Again     comedy   63.7%     66.4%    1 of 1      800
         9  Cellar Door    horror   60.9%     62.0%    1 of 1    5,000
        10  Night Shift    horror   54.9%     57.8%    1 of 1      800

      Not ranked, as no reader's wait has ended on episodes 1 to 9: none

      Stalled before episode 2, so given no seat: none

      Episodes after which unusually many readers leave: none

      Typical share who continue, by episode:
      Genre        1      2      3    4-5    6-9  10-19    20+
      comedy   68.8%  71.6%  71.6%  71.6%  71.6%  71.6%  71.6%
      fantasy  79.1%  71.6%  71.6%  71.6%  71.6%  71.6%  71.6%
      horror   71.6%  71.6%  71.6%  71.6%  71.6%  71.6%  71.6%

      """
  })
}

test "--json has the genre limit just after the kept seats" with scenarios {
  with_tool(() => {
    parts: [Str] = [
      `{"as_of":"2027-01-04","wait_days":14,"goal_episode":2,"front_page":{"seats":5,`,
      `"new_seats":2,"per_genre":1,"seated":[{"rank":1,"tied":false,"series":"Iron Orchard",`,
      `"genre":"fantasy","score":0.84,"newcomer":false},`,
      `{"rank":4,"tied":false,"series":"Moth & Mortar","genre":"fantasy","score":0.752,`,
      `"newcomer":true},`,
      `{"rank":6,"tied":false,"series":"Desk Goblins","genre":"comedy","score":0.709,`,
      `"newcomer":false},`,
      `{"rank":8,"tied":false,"series":"Tea, Again","genre":"comedy","score":0.637,`,
      `"newcomer":true},`,
      `{"rank":9,"tied":false,"series":"Cellar Door","genre":"horror","score":0.609,`,
      `"newcomer":false}],`,
      `"stalled":[]},`,
      `"ranked":[{"rank":1,"tied":false,"series":"Iron Orchard","genre":"fantasy","score":0.84,`,
      `"expected":0.8493,"episodes":1,"readers":5000},`,
      `{"rank":2,"tied":false,"series":"The Salt Road","genre":"fantasy","score":0.81,`,
      `"expected":0.8197,"episodes":1,"readers":5000},`,
      `{"rank":3,"tied":false,"series":"Ninth Lantern","genre":"fantasy","score":0.78,`,
      `"expected":0.79,"episodes":1,"readers":5000},`,
      `{"rank":4,"tied":false,"series":"Moth & Mortar","genre":"fantasy","score":0.752,`,
      `"expected":0.7761,"episodes":1,"readers":800},`,
      `{"rank":5,"tied":false,"series":"Glass Harbor","genre":"fantasy","score":0.728,`,
      `"expected":0.7528,"episodes":1,"readers":800},`,
      `{"rank":6,"tied":false,"series":"Desk Goblins","genre":"comedy","score":0.709,`,
      `"expected":0.7196,"episodes":1,"readers":5000},`,
      `{"rank":7,"tied":false,"series":"Pigeon Court","genre":"comedy","score":0.669,`,
      `"expected":0.6801,"episodes":1,"readers":5000},`,
      `{"rank":8,"tied":false,"series":"Tea, Again","genre":"comedy","score":0.637,`,
      `"expected":0.6642,"episodes":1,"readers":800},`,
      `{"rank":9,"tied":false,"series":"Cellar Door","genre":"horror","score":0.609,`,
      `"expected":0.6203,"episodes":1,"readers":5000},`,
      `{"rank":10,"tied":false,"series":"Night Shift","genre":"horror","score":0.549,`,
      `"expected":0.5778,"episodes":1,"readers":800}],`,
      `"unranked":[],`,
      `"drops":[],`,
      `"patterns":[{"genre":"comedy","episodes":"1","continuing":0.6878,"strength":56.9},`,
      `{"genre":"comedy","episodes":"2","continuing":0.7164,"strength":16.3},`,
      `{"genre":"comedy","episodes":"3","continuing":0.7164,"strength":16.3},`,
      `{"genre":"comedy","episodes":"4-5","continuing":0.7164,"strength":16.3},`,
      `{"genre":"comedy","episodes":"6-9","continuing":0.7164,"strength":16.3},`,
      `{"genre":"comedy","episodes":"10-19","continuing":0.7164,"strength":16.3},`,
      `{"genre":"comedy","episodes":"20+","continuing":0.7164,"strength":16.3},`,
      `{"genre":"fantasy","episodes":"1","continuing":0.791,"strength":59.4},`,
      `{"genre":"fantasy","episodes":"2","continuing":0.7164,"strength":16.3},`,
      `{"genre":"fantasy","episodes":"3","continuing":0.7164,"strength":16.3},`,
      `{"genre":"fantasy","episodes":"4-5","continuing":0.7164,"strength":16.3},`,
      `{"genre":"fantasy","episodes":"6-9","continuing":0.7164,"strength":16.3},`,
      `{"genre":"fantasy","episodes":"10-19","continuing":0.7164,"strength":16.3},`,
      `{"genre":"fantasy","episodes":"20+","continuing":0.7164,"strength":16.3},`,
      `{"genre":"horror","episodes":"1","continuing":0.7164,"strength":16.3},`,
      `{"genre":"horror","episodes":"2","continuing":0.7164,"strength":16.3},`,
      `{"genre":"horror","episodes":"3","continuing":0.7164,"strength":16.3},`,
      `{"genre":"horror","episodes":"4-5","continuing":0.7164,"strength":16.3},`,
      `{"genre":"horror","episodes":"6-9","continuing":0.7164,"strength":16.3},`,
      `{"genre":"horror","episodes":"10-19","continuing":0.7164,"strength":16.3},`,
      `{"genre":"horror","episodes":"20+","continuing":0.7164,"strength":16.3}]}`,
    ]
    expect run_on(three_genres, "--front 5 --new-seats 2 --per-genre 1 --json").stdout
      == parts.join("") + "\n"
  })
}

test "a passed-over newcomer can win an open seat, and the stalled use no room" with scenarios {
  with_tool(() => {
    counts = header + """
      Moth & Mortar,fantasy,1,2026-11-02,800,700,2026-11-09
      Moth & Mortar,fantasy,2,2026-11-16,700,630,2026-11-23
      Glass Harbor,fantasy,1,2026-11-02,800,688,2026-11-09
      Glass Harbor,fantasy,2,2026-11-16,688,619,2026-11-23
      The Salt Road,fantasy,1,2026-06-01,5000,4100,2026-06-08
      The Salt Road,fantasy,2,2026-11-16,4100,3690,2026-11-23
      Ninth Lantern,fantasy,1,2026-06-01,5000,3950,2026-06-08
      Ninth Lantern,fantasy,2,2026-11-16,3950,3555,2026-11-23
      Desk Goblins,comedy,1,2026-06-01,5000,3600,2026-06-08
      Desk Goblins,comedy,2,2026-11-16,3600,3240,2026-11-23
      "Tea, Again",comedy,1,2026-11-02,800,530,2026-11-09
      "Tea, Again",comedy,2,2026-11-16,530,477,2026-11-23
      Iron Orchard,fantasy,1,2026-06-01,5000,4900,2026-06-08

      """
    expect run_on(counts, "--front 4 --per-genre 1").stdout == """
      Fair chart as of 2027-01-04, giving readers 14 days to continue

      Front page, with 2 of 4 seats kept for newcomers and a genre limit of 1:
      Rank  Series         Genre    Score  Newcomer
         2  Moth & Mortar  fantasy  76.3%  yes
         3  Glass Harbor   fantasy  74.9%  yes
         6  Desk Goblins   comedy   63.6%  no
         7  Tea, Again     comedy   56.8%  yes

      Ranked by a cautious estimate of the share who reach episode 3:
      Rank  Series         Genre    Score  Expected  Episodes  Readers
         1  Iron Orchard   fantasy  82.5%     87.8%    1 of 2    5,000
         2  Moth & Mortar  fantasy  76.3%     78.7%    2 of 2      800
         3  Glass Harbor   fantasy  74.9%     77.3%    2 of 2      800
         4  The Salt Road  fantasy  72.7%     73.8%    2 of 2    5,000
         5  Ninth Lantern  fantasy  70.0%     71.1%    2 of 2    5,000
         6  Desk Goblins   comedy   63.6%     64.8%    2 of 2    5,000
         7  Tea, Again     comedy   56.8%     59.7%    2 of 2      800

      Not ranked, as no reader's wait has ended on episodes 1 to 9: none

      Stalled before episode 3, so given no seat:
      Rank  Series        Last release
         1  Iron Orchard  2026-06-08

      Episodes after which unusually many readers leave: none

      Typical share who continue, by episode:
      Genre        1      2      3    4-5    6-9  10-19    20+
      comedy   79.3%  89.5%  89.5%  89.5%  89.5%  89.5%  89.5%
      fantasy  85.4%  89.6%  89.5%  89.5%  89.5%  89.5%  89.5%

      """
  })
}

test "a tie takes a genre over its limit" with scenarios {
  with_tool(() => {
    counts = header + """
      Iron Orchard,fantasy,1,2026-06-01,5000,4250,2026-06-08
      Iron Orchard,fantasy,2,2026-12-21,4250,0,2027-01-04
      The Salt Road,fantasy,1,2026-06-01,5000,4100,2026-06-08
      The Salt Road,fantasy,2,2026-12-21,4100,0,2027-01-04
      Ninth Lantern,fantasy,1,2026-06-01,5000,4100,2026-06-08
      Ninth Lantern,fantasy,2,2026-12-21,4100,0,2027-01-04
      Paper Crown,fantasy,1,2026-06-01,5000,3950,2026-06-08
      Paper Crown,fantasy,2,2026-12-21,3950,0,2027-01-04
      Desk Goblins,comedy,1,2026-06-01,5000,3600,2026-06-08
      Desk Goblins,comedy,2,2026-12-21,3600,0,2027-01-04
      Pigeon Court,comedy,1,2026-06-01,5000,3400,2026-06-08
      Pigeon Court,comedy,2,2026-12-21,3400,0,2027-01-04
      Cellar Door,horror,1,2026-06-01,5000,3100,2026-06-08
      Cellar Door,horror,2,2026-12-21,3100,0,2027-01-04

      """
    expect run_on(counts, "--front 4 --new-seats 0 --per-genre 2").stdout == """
      Fair chart as of 2027-01-04, giving readers 14 days to continue

      Front page, with 0 of 4 seats kept for newcomers and a genre limit of 2:
      Rank  Series         Genre    Score  Newcomer
         1  Iron Orchard   fantasy  84.1%  no
        =2  Ninth Lantern  fantasy  81.0%  no
        =2  The Salt Road  fantasy  81.0%  no
         5  Desk Goblins   comedy   70.9%  no

      Ranked by a cautious estimate of the share who reach episode 2:
      Rank  Series         Genre    Score  Expected  Episodes  Readers
         1  Iron Orchard   fantasy  84.1%     85.0%    1 of 1    5,000
        =2  Ninth Lantern  fantasy  81.0%     82.0%    1 of 1    5,000
        =2  The Salt Road  fantasy  81.0%     82.0%    1 of 1    5,000
         4  Paper Crown    fantasy  78.0%     79.0%    1 of 1    5,000
         5  Desk Goblins   comedy   70.9%     72.0%    1 of 1    5,000
         6  Pigeon Court   comedy   66.9%     68.0%    1 of 1    5,000
         7  Cellar Door    horror   60.9%     62.0%    1 of 1    5,000

      Not ranked, as no reader's wait has ended on episodes 1 to 9: none

      Stalled before episode 2, so given no seat: none

      Episodes after which unusually many readers leave: none

      Typical share who continue, by episode:
      Genre        1      2      3    4-5    6-9  10-19    20+
      comedy   74.2%  74.2%  74.2%  74.2%  74.2%  74.2%  74.2%
      fantasy  81.2%  74.2%  74.2%  74.2%  74.2%  74.2%  74.2%
      horror   74.2%  74.2%  74.2%  74.2%  74.2%  74.2%  74.2%

      """
  })
}

test "with every genre full, the page is short" with scenarios {
  with_tool(() => {
    counts = header + """
      Iron Orchard,fantasy,1,2026-06-01,5000,4250,2026-06-08
      Iron Orchard,fantasy,2,2026-12-21,4250,0,2027-01-04
      The Salt Road,fantasy,1,2026-06-01,5000,4100,2026-06-08
      The Salt Road,fantasy,2,2026-12-21,4100,0,2027-01-04
      Ninth Lantern,fantasy,1,2026-06-01,5000,3950,2026-06-08
      Ninth Lantern,fantasy,2,2026-12-21,3950,0,2027-01-04
      Desk Goblins,comedy,1,2026-06-01,5000,3600,2026-06-08
      Desk Goblins,comedy,2,2026-12-21,3600,0,2027-01-04
      Pigeon Court,comedy,1,2026-06-01,5000,3400,2026-06-08
      Pigeon Court,comedy,2,2026-12-21,3400,0,2027-01-04
      Cellar Door,horror,1,2026-06-01,5000,3100,2026-06-08
      Cellar Door,horror,2,2026-12-21,3100,0,2027-01-04

      """
    expect run_on(counts, "--front 6 --per-genre 2").stdout == """
      Fair chart as of 2027-01-04, giving readers 14 days to continue

      Front page, with 3 of 6 seats kept for newcomers and a genre limit of 2:
      Rank  Series         Genre    Score  Newcomer
         1  Iron Orchard   fantasy  84.1%  no
         2  The Salt Road  fantasy  81.0%  no
         4  Desk Goblins   comedy   70.9%  no
         5  Pigeon Court   comedy   66.9%  no
         6  Cellar Door    horror   60.8%  no

      Ranked by a cautious estimate of the share who reach episode 2:
      Rank  Series         Genre    Score  Expected  Episodes  Readers
         1  Iron Orchard   fantasy  84.1%     85.0%    1 of 1    5,000
         2  The Salt Road  fantasy  81.0%     82.0%    1 of 1    5,000
         3  Ninth Lantern  fantasy  78.0%     79.0%    1 of 1    5,000
         4  Desk Goblins   comedy   70.9%     72.0%    1 of 1    5,000
         5  Pigeon Court   comedy   66.9%     68.0%    1 of 1    5,000
         6  Cellar Door    horror   60.8%     62.0%    1 of 1    5,000

      Not ranked, as no reader's wait has ended on episodes 1 to 9: none

      Stalled before episode 2, so given no seat: none

      Episodes after which unusually many readers leave: none

      Typical share who continue, by episode:
      Genre        1      2      3    4-5    6-9  10-19    20+
      comedy   72.9%  72.9%  72.9%  72.9%  72.9%  72.9%  72.9%
      fantasy  80.6%  72.9%  72.9%  72.9%  72.9%  72.9%  72.9%
      horror   72.9%  72.9%  72.9%  72.9%  72.9%  72.9%  72.9%

      """
  })
}

test "a tie for the last seat doesn't seat a series whose genre is full" with scenarios {
  with_tool(() => {
    counts = header + """
      Iron Orchard,fantasy,1,2026-06-01,5000,4250,2026-06-08
      Iron Orchard,fantasy,2,2026-12-21,4250,0,2027-01-04
      The Salt Road,fantasy,1,2026-06-01,5000,3600,2026-06-08
      The Salt Road,fantasy,2,2026-12-21,3600,0,2027-01-04
      Desk Goblins,comedy,1,2026-06-01,5000,3600,2026-06-08
      Desk Goblins,comedy,2,2026-12-21,3600,0,2027-01-04
      Cellar Door,horror,1,2026-06-01,5000,3600,2026-06-08
      Cellar Door,horror,2,2026-12-21,3600,0,2027-01-04
      Long Division,drama,1,2026-06-01,5000,3100,2026-06-08
      Long Division,drama,2,2026-12-21,3100,0,2027-01-04

      """
    expect run_on(counts, "--front 2 --new-seats 0 --per-genre 1").stdout == """
      Fair chart as of 2027-01-04, giving readers 14 days to continue

      Front page, with 0 of 2 seats kept for newcomers and a genre limit of 1:
      Rank  Series        Genre    Score  Newcomer
         1  Iron Orchard  fantasy  84.1%  no
        =2  Cellar Door   horror   70.9%  no
        =2  Desk Goblins  comedy   70.9%  no

      Ranked by a cautious estimate of the share who reach episode 2:
      Rank  Series         Genre    Score  Expected  Episodes  Readers
         1  Iron Orchard   fantasy  84.1%     85.0%    1 of 1    5,000
        =2  Cellar Door    horror   70.9%     72.0%    1 of 1    5,000
        =2  Desk Goblins   comedy   70.9%     72.0%    1 of 1    5,000
        =2  The Salt Road  fantasy  70.9%     72.0%    1 of 1    5,000
         5  Long Division  drama    60.8%     62.0%    1 of 1    5,000

      Not ranked, as no reader's wait has ended on episodes 1 to 9: none

      Stalled before episode 2, so given no seat: none

      Episodes after which unusually many readers leave: none

      Typical share who continue, by episode:
      Genre        1      2      3    4-5    6-9  10-19    20+
      comedy   70.7%  70.7%  70.7%  70.7%  70.7%  70.7%  70.7%
      drama    70.7%  70.7%  70.7%  70.7%  70.7%  70.7%  70.7%
      fantasy  70.7%  70.7%  70.7%  70.7%  70.7%  70.7%  70.7%
      horror   70.7%  70.7%  70.7%  70.7%  70.7%  70.7%  70.7%

      """
  })
}

test "newcomers get all their kept seats, even if they're of one genre" with scenarios {
  with_tool(() => {
    fantasy_newcomers = three_genres.lines().filter(row => {
      not row.contains("Tea, Again") and not row.contains("Night Shift")
    })

    printed = run_on(fantasy_newcomers.join("\n"), "--front 4 --per-genre 1").stdout
    expect printed.lines()[2..9] == [
      "Front page, with 2 of 4 seats kept for newcomers and a genre limit of 1:",
      "Rank  Series         Genre    Score  Newcomer",
      "   1  Iron Orchard   fantasy  84.0%  no",
      "   4  Moth & Mortar  fantasy  75.2%  yes",
      "   5  Glass Harbor   fantasy  72.8%  yes",
      "   6  Desk Goblins   comedy   70.9%  no",
      "",
    ]
  })
}

test "with more kept seats than newcomers, the limit leaves none of them off" with scenarios {
  with_tool(() => {
    counts = header + """
      Ash,comedy,1,2026-11-02,1000,950,2026-01-12
      Birch,drama,1,2026-11-02,1000,940,2026-01-12
      Cedar,horror,1,2026-11-02,1000,930,2026-01-12
      Dawn,fantasy,1,2026-11-02,1000,800,2026-11-09
      Echo,fantasy,1,2026-11-02,1000,790,2026-11-09
      Fable,fantasy,1,2026-11-02,1000,780,2026-11-09

      """
    expect run_on(counts, "--front 4 --new-seats 4 --per-genre 1").stdout == """
      Fair chart as of 2027-01-04, giving readers 14 days to continue

      Front page, with 4 of 4 seats kept for newcomers and a genre limit of 1:
      Rank  Series  Genre    Score  Newcomer
         1  Ash     comedy   93.7%  no
         4  Dawn    fantasy  77.8%  yes
         5  Echo    fantasy  76.8%  yes
         6  Fable   fantasy  75.8%  yes

      Ranked by a cautious estimate of the share who reach episode 2:
      Rank  Series  Genre    Score  Expected  Episodes  Readers
         1  Ash     comedy   93.7%     94.9%    1 of 1    1,000
         2  Birch   drama    92.6%     93.9%    1 of 1    1,000
         3  Cedar   horror   91.5%     92.9%    1 of 1    1,000
         4  Dawn    fantasy  77.8%     80.0%    1 of 1    1,000
         5  Echo    fantasy  76.8%     79.0%    1 of 1    1,000
         6  Fable   fantasy  75.8%     78.0%    1 of 1    1,000

      Not ranked, as no reader's wait has ended on episodes 1 to 9: none

      Stalled before episode 2, so given no seat: none

      Episodes after which unusually many readers leave: none

      Typical share who continue, by episode:
      Genre        1      2      3    4-5    6-9  10-19    20+
      comedy   83.4%  83.4%  83.4%  83.4%  83.4%  83.4%  83.4%
      drama    83.4%  83.4%  83.4%  83.4%  83.4%  83.4%  83.4%
      fantasy  78.6%  83.4%  83.4%  83.4%  83.4%  83.4%  83.4%
      horror   83.4%  83.4%  83.4%  83.4%  83.4%  83.4%  83.4%

      """
  })
}
