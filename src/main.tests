// These tests run the real main on a simulated machine.
import server/scenarios { CommandResult, run_command }

const header = "series,genre,episode,week,started,continued,next_released\n"
const one_series = header + "Moth,fantasy,1,2026-11-02,10,7,2026-11-09\n"

fn with_tool(scene: fn()) {
  scenarios.run(main, autostart: false, files: [("counts.csv", one_series)], scene)
}

test "counts come from a file or from standard input" with scenarios {
  with_tool(() => {
    expect run_command("counts.csv") == CommandResult { stdout: "1 series\n" }
    expect run_command("", input: one_series) == run_command("counts.csv")
  })
}

test "bad counts give no chart, and exit with 1" with scenarios {
  with_tool(() => {
    expect run_command("", input: one_series + "Moth,fantasy,2,2026-11-09,7,8,2026-11-16\n")
      == CommandResult {
        exit_code: 1,
        stderr: "fairchart: line 3: \"Moth\", episode 2: more readers continued than started\n",
      }

    expect run_command("", input: [0xff])
      == CommandResult { exit_code: 1, stderr: "fairchart: the counts aren't UTF-8 text\n" }
  })
}

test "a missing file exits with 2" with scenarios {
  with_tool(() => {
    expect run_command("x")
      == CommandResult { exit_code: 2, stderr: "fairchart: \"x\": no such file or folder\n" }
  })
}
