// These tests run the real main on a simulated machine.
import json
import server/scenarios { CommandResult, run_command }
import ./csv_rows { example_counts, header }

const one_series = header + "Moth,fantasy,1,2026-11-02,10,7,2026-11-09\n"
const example_chart: [u8] = embed "../examples/chart.txt"

pub fn with_tool(scene: fn()) {
  scenarios.run(main, autostart: false, files: [("counts.csv", one_series)], scene)
}

pub fn run_on(input: [u8], options: Str = "") -> CommandResult {
  run_command("--as-of 2027-01-04 {options}", input: input)
}

test "the example gives its chart" with scenarios {
  with_tool(() => {
    expect run_on(example_counts()) == CommandResult { stdout: example_chart.utf8_lossy() }
  })
}

test "counts come from a file or from standard input" with scenarios {
  with_tool(() => {
    expect run_on(one_series).stdout.contains("   1  Moth")
    expect run_on("", "counts.csv") == run_on(one_series)
  })
}

test "bad counts give no chart, and exit with 1" with scenarios {
  with_tool(() => {
    expect run_on(one_series + "Moth,fantasy,2,2026-11-09,7,8,2026-11-16\n") == CommandResult {
      exit_code: 1,
      stderr: "fairchart: line 3: \"Moth\", episode 2: more readers continued than started\n",
    }

    expect run_on([0xff])
      == CommandResult { exit_code: 1, stderr: "fairchart: the counts aren't UTF-8 text\n" }
  })
}

test "each impossible episode is named, however long its title" with scenarios {
  with_tool(() => {
    titles = ["Moth", "x".repeat(3000)]
    rows = titles.map(title => "{title},fantasy,2,2026-11-09,7,8,2026-11-16\n")
    expect run_on(header + rows.join("")).stderr.lines() == [
      "fairchart: line 2: \"Moth\", episode 2: more readers continued than started",
      "fairchart: line 3: \"{titles[1]}\", episode 2: more readers continued than started",
    ]
  })
}

test "a missing file exits with 2" with scenarios {
  with_tool(() => {
    expect run_on("", "x")
      == CommandResult { exit_code: 2, stderr: "fairchart: \"x\": no such file or folder\n" }
  })
}

test "the wait can be changed" with scenarios {
  with_tool(() => {
    expect run_on(one_series, "--wait 55").stdout.contains("   1  Moth")
    expect run_on(one_series, "--wait 56").stdout.contains("reach episode 10: none")
    expect run_on(one_series, "--wait -1").exit_code == 2
  })
}

test "the day of the counts has to be given" with scenarios {
  with_tool(() => {
    expect run_command("counts.csv")
      == CommandResult { exit_code: 2, stderr: "fairchart: --as-of is needed (see --help)\n" }
  })
}

test "a file with no rows gives an empty chart" with scenarios {
  with_tool(() => {
    expect run_on(header).stdout == """
      Fair chart as of 2027-01-04, giving readers 14 days to continue

      Ranked by a cautious estimate of the share who reach episode 10: none

      Not ranked, as no reader's wait has ended on episodes 1 to 9: none

      Episodes after which unusually many readers leave: none

      Typical share who continue, by episode: none

      """
  })
}

test "a title can't add a line to the chart or to a message" with scenarios {
  with_tool(() => {
    title = "\"Moth\n1 Fake\u{1b}[2J\""
    charted = run_on(header + "{title},fantasy,1,2026-11-02,10,7,2026-11-09\n").stdout
    expect charted.lines().size == run_on(one_series).stdout.lines().size
    expect not charted.contains("\u{1b}")

    rejected = run_on(header + "{title},fantasy,1,2026-11-02,10,11,2026-11-09\n").stderr
    expect rejected.lines().size == 1 and not rejected.contains("\u{1b}")
  })
}

test "--json gives the same chart for programs" with scenarios {
  with_tool(() => {
    printed = run_on(example_counts(), "--json").stdout
    document = json.parse(printed)
    expect document.at("ranked")
        .items()
        .map(item => (item.at("rank").int(), item.at("tied").bool()))
      == [1, 2, 3, 4, 5, 6, 7, 7, 9].map(rank => (rank, rank == 7))
    for part in [
      `{"as_of":"2027-01-04","wait_days":14,"goal_episode":10,"ranked":[{"rank":1,"tied":false,`,
      `"series":"Iron Orchard","genre":"fantasy","score":0.362,"expected":0.366,"episodes":9,"readers":48000}`,
      `"unranked":[{"series":"Cellar Door","genre":"horror"}]`,
      `[{"series":"The Salt Road","episode":6,"readers":4155,"lost":1601,"typical_loss":0.059}]`,
      `{"genre":"comedy","episodes":"2","continuing":0.8372,"strength":61.6}`,
    ] {
      expect printed.contains(part)
    }
  })
}

test "a week that overlaps an earlier row's is rejected" with scenarios {
  with_tool(() => {
    counts = header + """
      Ash,drama,3,2026-10-11,300,200,2026-10-05
      Ash,drama,3,2026-11-02,300,200,2026-10-05
      Ash,drama,3,2026-10-05,300,200,2026-10-05

      """
    expect run_on(counts) == CommandResult {
      exit_code: 1,
      stderr: "fairchart: line 4: \"Ash\", episode 3: an earlier row's week overlaps this one\n",
    }
  })
}

test "a young platform is scored as far as it has evidence" with scenarios {
  with_tool(() => {
    counts = header + """
      Ash,drama,1,2026-12-07,30000,21000,2026-12-07
      Ash,drama,1,2026-12-14,20000,14000,2026-12-07
      Ash,drama,2,2026-12-10,35000,9000,2026-12-28
      Birch,drama,1,2026-12-09,50000,15000,2026-12-07
      Birch,drama,6,2026-12-28,900,0,
      Cedar,drama,12,2026-10-05,400,380,2026-10-05

      """
    expect run_on(counts).stdout == """
      Fair chart as of 2027-01-04, giving readers 14 days to continue

      Ranked by a cautious estimate of the share who reach episode 2:
      Rank  Series  Genre  Score  Expected  Episodes  Readers
         1  Ash     drama  69.6%     70.0%    1 of 1   50,000
         2  Birch   drama  29.6%     30.0%    1 of 1   50,000

      Not ranked, as no reader's wait has ended on episodes 1 to 9:
      Series  Genre
      Cedar   drama

      Episodes after which unusually many readers leave:
      Series  Episode  Readers   Left  Typical
      Birch         1   50,000  70.0%    50.0%

      Typical share who continue, by episode:
      Genre      1      2      3    4-5    6-9  10-19    20+
      drama  50.0%  50.0%  50.0%  50.0%  50.0%  73.6%  73.6%

      """
  })
}

test "with no evidence the goal is episode 10, and the JSON gives it" with scenarios {
  with_tool(() => {
    stages = ["1", "2", "3", "4-5", "6-9", "10-19", "20+"].map(episodes => {
      `{"genre":"drama","episodes":"` + episodes + `","continuing":0.5,"strength":2}`
    })

    expect run_on(header + "Ash,drama,1,2026-12-28,500,200,2026-12-28\n", "--json").stdout
      == `{"as_of":"2027-01-04","wait_days":14,"goal_episode":10,"ranked":[],`
        + `"unranked":[{"series":"Ash","genre":"drama"}],"drops":[],`
        + `"patterns":[`
        + stages.join(",")
        + "]}\n"
  })
}
