// These tests run the real main on a simulated machine. Those here are about its output as a whole.
// The rest are in command/, with a file for each subject.
import json
import server/scenarios { CommandResult, run_command }
import ./csv_rows { example_counts, header }

pub const one_series = header + "Moth,fantasy,1,2026-11-02,10,7,2026-11-09\n"
const example_chart: [u8] = embed "../examples/chart.txt"

pub fn with_tool(scene: fn()) {
  scenarios.run(main, autostart: false, files: [("counts.csv", one_series)], scene)
}

pub fn run_on(input: [u8], options: Str = "") -> CommandResult {
  run_command("--as-of 2027-01-04 {options}", input: input)
}

test "the example gives its chart" with scenarios {
  with_tool(() => {
    expect run_on(example_counts()) == CommandResult { stdout: example_chart.utf8_lossy() }
  })
}

test "the day of the counts has to be given" with scenarios {
  with_tool(() => {
    expect run_command("counts.csv")
      == CommandResult { exit_code: 2, stderr: "fairchart: --as-of is needed (see --help)\n" }
  })
}

test "a file with no rows gives an empty chart" with scenarios {
  with_tool(() => {
    expect run_on(header).stdout == """
      Fair chart as of 2027-01-04, giving readers 14 days to continue

      Ranked by a cautious estimate of the share who reach episode 10: none

      Not ranked, as no reader's wait has ended on episodes 1 to 9: none

      Episodes after which unusually many readers leave: none

      Typical share who continue, by episode: none

      """
  })
}

test "a title can't add a line to the chart or to a message" with scenarios {
  with_tool(() => {
    title = "\"Moth\n1 Fake\u{1b}[2J\""
    charted = run_on(header + "{title},fantasy,1,2026-11-02,10,7,2026-11-09\n").stdout
    expect charted.lines().size == run_on(one_series).stdout.lines().size
    expect not charted.contains("\u{1b}")

    rejected = run_on(header + "{title},fantasy,1,2026-11-02,10,11,2026-11-09\n").stderr
    expect rejected.lines().size == 1 and not rejected.contains("\u{1b}")
  })
}

test "--json gives the same chart for programs" with scenarios {
  with_tool(() => {
    printed = run_on(example_counts(), "--json").stdout
    document = json.parse(printed)
    expect document.at("ranked")
        .items()
        .map(item => (item.at("rank").int(), item.at("tied").bool()))
      == [1, 2, 3, 4, 5, 6, 7, 7, 9].map(rank => (rank, rank == 7))
    for part in [
      `{"as_of":"2027-01-04","wait_days":14,"goal_episode":10,"ranked":[{"rank":1,"tied":false,`,
      `"series":"Iron Orchard","genre":"fantasy","score":0.362,"expected":0.366,"episodes":9,"readers":48000}`,
      `"unranked":[{"series":"Cellar Door","genre":"horror"}]`,
      `[{"series":"The Salt Road","episode":6,"readers":4155,"lost":1601,"typical_loss":0.059}]`,
      `{"genre":"comedy","episodes":"2","continuing":0.8372,"strength":61.6}`,
    ] {
      expect printed.contains(part)
    }
  })
}
