// These tests run the real main on a simulated machine.
import json
import server/scenarios { CommandResult, run_command }

const header = "series,genre,episode,week,started,continued,next_released\n"
const one_series = header + "Moth,fantasy,1,2026-11-02,10,7,2026-11-09\n"
const example_counts: [u8] = embed "../examples/counts.csv"
const example_chart: [u8] = embed "../examples/chart.txt"

fn with_tool(scene: fn()) {
  scenarios.run(main, autostart: false, files: [("counts.csv", one_series)], scene)
}

fn run_on(input: [u8], options: Str = "") -> CommandResult {
  run_command("--as-of 2027-01-04 {options}", input: input)
}

test "the example gives its chart" with scenarios {
  with_tool(() => {
    expect run_on(example_counts) == CommandResult { stdout: example_chart.utf8_lossy() }
  })
}

test "counts come from a file or from standard input" with scenarios {
  with_tool(() => {
    expect run_on(one_series).stdout.contains("   1  Moth")
    expect run_on("", "counts.csv") == run_on(one_series)
  })
}

test "bad counts give no chart, and exit with 1" with scenarios {
  with_tool(() => {
    expect run_on(one_series + "Moth,fantasy,2,2026-11-09,7,8,2026-11-16\n") == CommandResult {
      exit_code: 1,
      stderr: "fairchart: line 3: \"Moth\", episode 2: more readers continued than started\n",
    }

    expect run_on([0xff])
      == CommandResult { exit_code: 1, stderr: "fairchart: the counts aren't UTF-8 text\n" }
  })
}

test "a missing file exits with 2" with scenarios {
  with_tool(() => {
    expect run_on("", "x")
      == CommandResult { exit_code: 2, stderr: "fairchart: \"x\": no such file or folder\n" }
  })
}

test "the wait can be changed" with scenarios {
  with_tool(() => {
    expect run_on(one_series, "--wait 55").stdout.contains("   1  Moth")
    expect run_on(one_series, "--wait 56").stdout.contains("reach episode 10: none")
    expect run_on(one_series, "--wait -1").exit_code == 2
  })
}

test "the day of the counts has to be given" with scenarios {
  with_tool(() => {
    expect run_command("counts.csv")
      == CommandResult { exit_code: 2, stderr: "fairchart: --as-of is needed (see --help)\n" }
  })
}

test "a file with no rows gives an empty chart" with scenarios {
  with_tool(() => {
    expect run_on(header).stdout == """
      Fair chart as of 2027-01-04, giving readers 14 days to continue

      Ranked by a cautious estimate of the share who reach episode 10: none

      Not ranked, as no reader's wait has ended on episodes 1 to 9: none

      Episodes after which unusually many readers leave: none

      Typical share who continue, by episode: none

      """
  })
}

test "a title can't add a line to the chart or to a message" with scenarios {
  with_tool(() => {
    title = "\"Moth\n1 Fake\u{1b}[2J\""
    charted = run_on(header + "{title},fantasy,1,2026-11-02,10,7,2026-11-09\n").stdout
    expect charted.lines().size == run_on(one_series).stdout.lines().size
    expect not charted.contains("\u{1b}")

    rejected = run_on(header + "{title},fantasy,1,2026-11-02,10,11,2026-11-09\n").stderr
    expect rejected.lines().size == 1 and not rejected.contains("\u{1b}")
  })
}

test "--json gives the same chart for programs" with scenarios {
  with_tool(() => {
    printed = run_on(example_counts, "--json").stdout
    document = json.parse(printed)
    expect document.at("ranked")
        .items()
        .map(item => (item.at("rank").int(), item.at("tied").bool()))
      == [1, 2, 3, 4, 5, 5, 7, 8, 9].map(rank => (rank, rank == 5))
    for part in [
      `{"as_of":"2027-01-04","wait_days":14,"ranked":[{"rank":1,"tied":false,"series":"Iron Orchard",`,
      `"genre":"fantasy","score":0.362,"expected":0.366,"episodes":9,"readers":48000}`,
      `"unranked":[{"series":"Cellar Door","genre":"horror"}]`,
      `[{"series":"The Salt Road","episode":6,"readers":4155,"lost":1601,"typical_loss":0.0729}]`,
      `{"genre":"comedy","episodes":"2","continuing":0.8371,"strength":59.4}`,
    ] {
      expect printed.contains(part)
    }
  })
}
