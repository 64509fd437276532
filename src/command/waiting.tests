// Whose wait has ended, and the goal that this sets.
import server/scenarios
import ../csv_rows { header }
import ../main { one_series, run_on, with_tool }
import ./printed { chart_of, saved }

test "the wait can be changed" with scenarios {
  with_tool(() => {
    expect run_on(one_series, "--wait 55").stdout.contains("   1  Moth")
    expect run_on(one_series, "--wait 56").stdout.contains("reach episode 10: none")
    expect run_on(one_series, "--wait -1").exit_code == 2
  })
}

test "a wait of one day has to pass after both the week and the release" with scenarios {
  with_tool(() => {
    counts = header + """
      Ash,drama,1,2026-12-20,400,280,2026-12-20
      Ash,drama,1,2026-12-27,600,300,2026-12-20
      Birch,drama,1,2026-12-21,500,325,2026-12-21
      Birch,drama,1,2026-12-28,700,100,2026-12-21
      Cedar,drama,1,2026-11-02,300,210,2027-01-02
      Dawn,drama,1,2026-11-02,300,210,2027-01-03

      """

    // Birch's second week ended yesterday, and Dawn's second episode came out then.
    chart = chart_of(counts, "--wait 1")
    expect chart.of("Ash", "Readers") == "1,000" and chart.of("Birch", "Readers") == "500"
    expect chart.ranked() == ["Cedar", "Birch", "Ash"]
    expect chart.text == saved("one_day_wait.txt")
  })
}

test "a young platform is scored as far as it has evidence" with scenarios {
  with_tool(() => {
    counts = header + """
      Ash,drama,1,2026-12-07,30000,21000,2026-12-07
      Ash,drama,1,2026-12-14,20000,14000,2026-12-07
      Ash,drama,2,2026-12-10,35000,9000,2026-12-28
      Birch,drama,1,2026-12-09,50000,15000,2026-12-07
      Birch,drama,6,2026-12-28,900,0,
      Cedar,drama,12,2026-10-05,400,380,2026-10-05

      """

    // Of episodes 1 to 9, the wait has ended only on the first.
    chart = chart_of(counts)
    expect chart.text.contains("the share who reach episode 2:")
    expect chart.ranked() == ["Ash", "Birch"]
    expect chart.text == saved("young_platform.txt")
  })
}

test "with no evidence the goal is episode 10, and the JSON gives it" with scenarios {
  with_tool(() => {
    groups = ["1", "2", "3", "4-5", "6-9", "10-19", "20+"].map(episodes => {
      `{"genre":"drama","episodes":"` + episodes + `","continuing":0.5,"strength":2}`
    })

    expect run_on(header + "Ash,drama,1,2026-12-28,500,200,2026-12-28\n", "--json").stdout
      == `{"as_of":"2027-01-04","wait_days":14,"goal_episode":10,"ranked":[],`
        + `"unranked":[{"series":"Ash","genre":"drama"}],"drops":[],`
        + `"patterns":[`
        + groups.join(",")
        + "]}\n"
  })
}
