// These tests run the real main on a simulated machine.
import json
import server/scenarios { CommandResult, run_command }
import ./csv_rows { example_counts, header }

const one_series = header + "Moth,fantasy,1,2026-11-02,10,7,2026-11-09\n"
const example_chart: [u8] = embed "../examples/chart.txt"

pub fn with_tool(scene: fn()) {
  scenarios.run(main, autostart: false, files: [("counts.csv", one_series)], scene)
}

pub fn run_on(input: [u8], options: Str = "") -> CommandResult {
  run_command("--as-of 2027-01-04 {options}", input: input)
}

test "the example gives its chart" with scenarios {
  with_tool(() => {
    expect run_on(example_counts()) == CommandResult { stdout: example_chart.utf8_lossy() }
  })
}

test "counts come from a file or from standard input" with scenarios {
  with_tool(() => {
    expect run_on(one_series).stdout.contains("   1  Moth")
    expect run_on("", "counts.csv") == run_on(one_series)
  })
}

test "bad counts give no chart, and exit with 1" with scenarios {
  with_tool(() => {
    expect run_on(one_series + "Moth,fantasy,2,2026-11-09,7,8,2026-11-16\n") == CommandResult {
      exit_code: 1,
      stderr: "fairchart: line 3: \"Moth\", episode 2: more readers continued than started\n",
    }

    expect run_on([0xff])
      == CommandResult { exit_code: 1, stderr: "fairchart: the counts aren't UTF-8 text\n" }
  })
}

test "each impossible episode is named, however long its title" with scenarios {
  with_tool(() => {
    titles = ["Moth", "x".repeat(3000)]
    rows = titles.map(title => "{title},fantasy,2,2026-11-09,7,8,2026-11-16\n")
    expect run_on(header + rows.join("")).stderr.lines() == [
      "fairchart: line 2: \"Moth\", episode 2: more readers continued than started",
      "fairchart: line 3: \"{titles[1]}\", episode 2: more readers continued than started",
    ]
  })
}

test "a missing file exits with 2" with scenarios {
  with_tool(() => {
    expect run_on("", "x")
      == CommandResult { exit_code: 2, stderr: "fairchart: \"x\": no such file or folder\n" }
  })
}

test "the wait can be changed" with scenarios {
  with_tool(() => {
    expect run_on(one_series, "--wait 55").stdout.contains("   1  Moth")
    expect run_on(one_series, "--wait 56").stdout.contains("reach episode 10: none")
    expect run_on(one_series, "--wait -1").exit_code == 2
  })
}

test "the day of the counts has to be given" with scenarios {
  with_tool(() => {
    expect run_command("counts.csv")
      == CommandResult { exit_code: 2, stderr: "fairchart: --as-of is needed (see --help)\n" }
  })
}

test "a file with no rows gives an empty chart" with scenarios {
  with_tool(() => {
    expect run_on(header).stdout == """
      Fair chart as of 2027-01-04, giving readers 14 days to continue

      Ranked by a cautious estimate of the share who reach episode 10: none

      Not ranked, as no reader's wait has ended on episodes 1 to 9: none

      Episodes after which unusually many readers leave: none

      Typical share who continue, by episode: none

      """
  })
}

test "a title can't add a line to the chart or to a message" with scenarios {
  with_tool(() => {
    title = "\"Moth\n1 Fake\u{1b}[2J\""
    charted = run_on(header + "{title},fantasy,1,2026-11-02,10,7,2026-11-09\n").stdout
    expect charted.lines().size == run_on(one_series).stdout.lines().size
    expect not charted.contains("\u{1b}")

    rejected = run_on(header + "{title},fantasy,1,2026-11-02,10,11,2026-11-09\n").stderr
    expect rejected.lines().size == 1 and not rejected.contains("\u{1b}")
  })
}

test "--json gives the same chart for programs" with scenarios {
  with_tool(() => {
    printed = run_on(example_counts(), "--json").stdout
    document = json.parse(printed)
    expect document.at("ranked")
        .items()
        .map(item => (item.at("rank").int(), item.at("tied").bool()))
      == [1, 2, 3, 4, 5, 6, 7, 7, 9].map(rank => (rank, rank == 7))
    for part in [
      `{"as_of":"2027-01-04","wait_days":14,"goal_episode":10,"ranked":[{"rank":1,"tied":false,`,
      `"series":"Iron Orchard","genre":"fantasy","score":0.362,"expected":0.366,"episodes":9,"readers":48000}`,
      `"unranked":[{"series":"Cellar Door","genre":"horror"}]`,
      `[{"series":"The Salt Road","episode":6,"readers":4155,"lost":1601,"typical_loss":0.059}]`,
      `{"genre":"comedy","episodes":"2","continuing":0.8372,"strength":61.6}`,
    ] {
      expect printed.contains(part)
    }
  })
}

test "a week that overlaps an earlier row's is rejected" with scenarios {
  with_tool(() => {
    counts = header + """
      Ash,drama,3,2026-10-11,300,200,2026-10-05
      Ash,drama,3,2026-11-02,300,200,2026-10-05
      Ash,drama,3,2026-10-05,300,200,2026-10-05

      """
    expect run_on(counts) == CommandResult {
      exit_code: 1,
      stderr: "fairchart: line 4: \"Ash\", episode 3: an earlier row's week overlaps this one\n",
    }
  })
}

test "a young platform is scored as far as it has evidence" with scenarios {
  with_tool(() => {
    counts = header + """
      Ash,drama,1,2026-12-07,30000,21000,2026-12-07
      Ash,drama,1,2026-12-14,20000,14000,2026-12-07
      Ash,drama,2,2026-12-10,35000,9000,2026-12-28
      Birch,drama,1,2026-12-09,50000,15000,2026-12-07
      Birch,drama,6,2026-12-28,900,0,
      Cedar,drama,12,2026-10-05,400,380,2026-10-05

      """
    expect run_on(counts).stdout == """
      Fair chart as of 2027-01-04, giving readers 14 days to continue

      Ranked by a cautious estimate of the share who reach episode 2:
      Rank  Series  Genre  Score  Expected  Episodes  Readers
         1  Ash     drama  69.6%     70.0%    1 of 1   50,000
         2  Birch   drama  29.6%     30.0%    1 of 1   50,000

      Not ranked, as no reader's wait has ended on episodes 1 to 9:
      Series  Genre
      Cedar   drama

      Episodes after which unusually many readers leave:
      Series  Episode  Readers   Left  Typical
      Birch         1   50,000  70.0%    50.0%

      Typical share who continue, by episode:
      Genre      1      2      3    4-5    6-9  10-19    20+
      drama  50.0%  50.0%  50.0%  50.0%  50.0%  73.6%  73.6%

      """
  })
}

test "with no evidence the goal is episode 10, and the JSON gives it" with scenarios {
  with_tool(() => {
    stages = ["1", "2", "3", "4-5", "6-9", "10-19", "20+"].map(episodes => {
      `{"genre":"drama","episodes":"` + episodes + `","continuing":0.5,"strength":2}`
    })

    expect run_on(header + "Ash,drama,1,2026-12-28,500,200,2026-12-28\n", "--json").stdout
      == `{"as_of":"2027-01-04","wait_days":14,"goal_episode":10,"ranked":[],`
        + `"unranked":[{"series":"Ash","genre":"drama"}],"drops":[],`
        + `"patterns":[`
        + stages.join(",")
        + "]}\n"
  })
}

const three_genres = header + """
  Iron Orchard,fantasy,1,2026-06-01,5000,4250,2026-06-08
  Iron Orchard,fantasy,2,2026-12-21,4250,0,2027-01-04
  The Salt Road,fantasy,1,2026-06-01,5000,4100,2026-06-08
  The Salt Road,fantasy,2,2026-12-21,4100,0,2027-01-04
  Ninth Lantern,fantasy,1,2026-06-01,5000,3950,2026-06-08
  Ninth Lantern,fantasy,2,2026-12-21,3950,0,2027-01-04
  Desk Goblins,comedy,1,2026-06-01,5000,3600,2026-06-08
  Desk Goblins,comedy,2,2026-12-21,3600,0,2027-01-04
  Pigeon Court,comedy,1,2026-06-01,5000,3400,2026-06-08
  Pigeon Court,comedy,2,2026-12-21,3400,0,2027-01-04
  Cellar Door,horror,1,2026-06-01,5000,3100,2026-06-08
  Cellar Door,horror,2,2026-12-21,3100,0,2027-01-04
  Moth & Mortar,fantasy,1,2026-11-02,800,620,2026-11-09
  Moth & Mortar,fantasy,2,2026-12-21,620,0,2027-01-04
  Glass Harbor,fantasy,1,2026-11-02,800,600,2026-11-09
  Glass Harbor,fantasy,2,2026-12-21,600,0,2027-01-04
  "Tea, Again",comedy,1,2026-11-02,800,530,2026-11-09
  "Tea, Again",comedy,2,2026-12-21,530,0,2027-01-04
  Night Shift,horror,1,2026-11-02,800,460,2026-11-09
  Night Shift,horror,2,2026-12-21,460,0,2027-01-04

  """

test "a genre has its limit of kept seats, and as many open ones" with scenarios {
  with_tool(() => {
    expect run_on(three_genres, "--front 4 --per-genre 1").stdout == """
      Fair chart as of 2027-01-04, giving readers 14 days to continue

      Front page, with 2 of 4 seats kept for newcomers and a genre limit of 1:
      Rank  Series         Genre    Score  Newcomer
         1  Iron Orchard   fantasy  84.0%  no
         4  Moth & Mortar  fantasy  75.2%  yes
         6  Desk Goblins   comedy   70.9%  no
         8  Tea, Again     comedy   63.7%  yes

      Ranked by a cautious estimate of the share who reach episode 2:
      Rank  Series         Genre    Score  Expected  Episodes  Readers
         1  Iron Orchard   fantasy  84.0%     84.9%    1 of 1    5,000
         2  The Salt Road  fantasy  81.0%     82.0%    1 of 1    5,000
         3  Ninth Lantern  fantasy  78.0%     79.0%    1 of 1    5,000
         4  Moth & Mortar  fantasy  75.2%     77.6%    1 of 1      800
         5  Glass Harbor   fantasy  72.8%     75.3%    1 of 1      800
         6  Desk Goblins   comedy   70.9%     72.0%    1 of 1    5,000
         7  Pigeon Court   comedy   66.9%     68.0%    1 of 1    5,000
         8  Tea, Again     comedy   63.7%     66.4%    1 of 1      800
         9  Cellar Door    horror   60.9%     62.0%    1 of 1    5,000
        10  Night Shift    horror   54.9%     57.8%    1 of 1      800

      Not ranked, as no reader's wait has ended on episodes 1 to 9: none

      Stalled before episode 2, so given no seat: none

      Episodes after which unusually many readers leave: none

      Typical share who continue, by episode:
      Genre        1      2      3    4-5    6-9  10-19    20+
      comedy   68.8%  71.6%  71.6%  71.6%  71.6%  71.6%  71.6%
      fantasy  79.1%  71.6%  71.6%  71.6%  71.6%  71.6%  71.6%
      horror   71.6%  71.6%  71.6%  71.6%  71.6%  71.6%  71.6%

      """
  })
}

test "--json has the genre limit just after the kept seats" with scenarios {
  with_tool(() => {
    parts: [Str] = [
      `{"as_of":"2027-01-04","wait_days":14,"goal_episode":2,"front_page":{"seats":5,`,
      `"new_seats":2,"per_genre":1,"seated":[{"rank":1,"tied":false,"series":"Iron Orchard",`,
      `"genre":"fantasy","score":0.84,"newcomer":false},`,
      `{"rank":4,"tied":false,"series":"Moth & Mortar","genre":"fantasy","score":0.752,`,
      `"newcomer":true},`,
      `{"rank":6,"tied":false,"series":"Desk Goblins","genre":"comedy","score":0.709,`,
      `"newcomer":false},`,
      `{"rank":8,"tied":false,"series":"Tea, Again","genre":"comedy","score":0.637,`,
      `"newcomer":true},`,
      `{"rank":9,"tied":false,"series":"Cellar Door","genre":"horror","score":0.609,`,
      `"newcomer":false}],`,
      `"stalled":[]},`,
      `"ranked":[{"rank":1,"tied":false,"series":"Iron Orchard","genre":"fantasy","score":0.84,`,
      `"expected":0.8493,"episodes":1,"readers":5000},`,
      `{"rank":2,"tied":false,"series":"The Salt Road","genre":"fantasy","score":0.81,`,
      `"expected":0.8197,"episodes":1,"readers":5000},`,
      `{"rank":3,"tied":false,"series":"Ninth Lantern","genre":"fantasy","score":0.78,`,
      `"expected":0.79,"episodes":1,"readers":5000},`,
      `{"rank":4,"tied":false,"series":"Moth & Mortar","genre":"fantasy","score":0.752,`,
      `"expected":0.7761,"episodes":1,"readers":800},`,
      `{"rank":5,"tied":false,"series":"Glass Harbor","genre":"fantasy","score":0.728,`,
      `"expected":0.7528,"episodes":1,"readers":800},`,
      `{"rank":6,"tied":false,"series":"Desk Goblins","genre":"comedy","score":0.709,`,
      `"expected":0.7196,"episodes":1,"readers":5000},`,
      `{"rank":7,"tied":false,"series":"Pigeon Court","genre":"comedy","score":0.669,`,
      `"expected":0.6801,"episodes":1,"readers":5000},`,
      `{"rank":8,"tied":false,"series":"Tea, Again","genre":"comedy","score":0.637,`,
      `"expected":0.6642,"episodes":1,"readers":800},`,
      `{"rank":9,"tied":false,"series":"Cellar Door","genre":"horror","score":0.609,`,
      `"expected":0.6203,"episodes":1,"readers":5000},`,
      `{"rank":10,"tied":false,"series":"Night Shift","genre":"horror","score":0.549,`,
      `"expected":0.5778,"episodes":1,"readers":800}],`,
      `"unranked":[],`,
      `"drops":[],`,
      `"patterns":[{"genre":"comedy","episodes":"1","continuing":0.6878,"strength":56.9},`,
      `{"genre":"comedy","episodes":"2","continuing":0.7164,"strength":16.3},`,
      `{"genre":"comedy","episodes":"3","continuing":0.7164,"strength":16.3},`,
      `{"genre":"comedy","episodes":"4-5","continuing":0.7164,"strength":16.3},`,
      `{"genre":"comedy","episodes":"6-9","continuing":0.7164,"strength":16.3},`,
      `{"genre":"comedy","episodes":"10-19","continuing":0.7164,"strength":16.3},`,
      `{"genre":"comedy","episodes":"20+","continuing":0.7164,"strength":16.3},`,
      `{"genre":"fantasy","episodes":"1","continuing":0.791,"strength":59.4},`,
      `{"genre":"fantasy","episodes":"2","continuing":0.7164,"strength":16.3},`,
      `{"genre":"fantasy","episodes":"3","continuing":0.7164,"strength":16.3},`,
      `{"genre":"fantasy","episodes":"4-5","continuing":0.7164,"strength":16.3},`,
      `{"genre":"fantasy","episodes":"6-9","continuing":0.7164,"strength":16.3},`,
      `{"genre":"fantasy","episodes":"10-19","continuing":0.7164,"strength":16.3},`,
      `{"genre":"fantasy","episodes":"20+","continuing":0.7164,"strength":16.3},`,
      `{"genre":"horror","episodes":"1","continuing":0.7164,"strength":16.3},`,
      `{"genre":"horror","episodes":"2","continuing":0.7164,"strength":16.3},`,
      `{"genre":"horror","episodes":"3","continuing":0.7164,"strength":16.3},`,
      `{"genre":"horror","episodes":"4-5","continuing":0.7164,"strength":16.3},`,
      `{"genre":"horror","episodes":"6-9","continuing":0.7164,"strength":16.3},`,
      `{"genre":"horror","episodes":"10-19","continuing":0.7164,"strength":16.3},`,
      `{"genre":"horror","episodes":"20+","continuing":0.7164,"strength":16.3}]}`,
    ]
    expect run_on(three_genres, "--front 5 --new-seats 2 --per-genre 1 --json").stdout
      == parts.join("") + "\n"
  })
}

test "a passed-over newcomer can win an open seat, and the stalled use no room" with scenarios {
  with_tool(() => {
    counts = header + """
      Moth & Mortar,fantasy,1,2026-11-02,800,700,2026-11-09
      Moth & Mortar,fantasy,2,2026-11-16,700,630,2026-11-23
      Glass Harbor,fantasy,1,2026-11-02,800,688,2026-11-09
      Glass Harbor,fantasy,2,2026-11-16,688,619,2026-11-23
      The Salt Road,fantasy,1,2026-06-01,5000,4100,2026-06-08
      The Salt Road,fantasy,2,2026-11-16,4100,3690,2026-11-23
      Ninth Lantern,fantasy,1,2026-06-01,5000,3950,2026-06-08
      Ninth Lantern,fantasy,2,2026-11-16,3950,3555,2026-11-23
      Desk Goblins,comedy,1,2026-06-01,5000,3600,2026-06-08
      Desk Goblins,comedy,2,2026-11-16,3600,3240,2026-11-23
      "Tea, Again",comedy,1,2026-11-02,800,530,2026-11-09
      "Tea, Again",comedy,2,2026-11-16,530,477,2026-11-23
      Iron Orchard,fantasy,1,2026-06-01,5000,4900,2026-06-08

      """
    expect run_on(counts, "--front 4 --per-genre 1").stdout == """
      Fair chart as of 2027-01-04, giving readers 14 days to continue

      Front page, with 2 of 4 seats kept for newcomers and a genre limit of 1:
      Rank  Series         Genre    Score  Newcomer
         2  Moth & Mortar  fantasy  76.3%  yes
         3  Glass Harbor   fantasy  74.9%  yes
         6  Desk Goblins   comedy   63.6%  no
         7  Tea, Again     comedy   56.8%  yes

      Ranked by a cautious estimate of the share who reach episode 3:
      Rank  Series         Genre    Score  Expected  Episodes  Readers
         1  Iron Orchard   fantasy  82.5%     87.8%    1 of 2    5,000
         2  Moth & Mortar  fantasy  76.3%     78.7%    2 of 2      800
         3  Glass Harbor   fantasy  74.9%     77.3%    2 of 2      800
         4  The Salt Road  fantasy  72.7%     73.8%    2 of 2    5,000
         5  Ninth Lantern  fantasy  70.0%     71.1%    2 of 2    5,000
         6  Desk Goblins   comedy   63.6%     64.8%    2 of 2    5,000
         7  Tea, Again     comedy   56.8%     59.7%    2 of 2      800

      Not ranked, as no reader's wait has ended on episodes 1 to 9: none

      Stalled before episode 3, so given no seat:
      Rank  Series        Last release
         1  Iron Orchard  2026-06-08

      Episodes after which unusually many readers leave: none

      Typical share who continue, by episode:
      Genre        1      2      3    4-5    6-9  10-19    20+
      comedy   79.3%  89.5%  89.5%  89.5%  89.5%  89.5%  89.5%
      fantasy  85.4%  89.6%  89.5%  89.5%  89.5%  89.5%  89.5%

      """
  })
}

test "a tie takes a genre over its limit" with scenarios {
  with_tool(() => {
    counts = header + """
      Iron Orchard,fantasy,1,2026-06-01,5000,4250,2026-06-08
      Iron Orchard,fantasy,2,2026-12-21,4250,0,2027-01-04
      The Salt Road,fantasy,1,2026-06-01,5000,4100,2026-06-08
      The Salt Road,fantasy,2,2026-12-21,4100,0,2027-01-04
      Ninth Lantern,fantasy,1,2026-06-01,5000,4100,2026-06-08
      Ninth Lantern,fantasy,2,2026-12-21,4100,0,2027-01-04
      Paper Crown,fantasy,1,2026-06-01,5000,3950,2026-06-08
      Paper Crown,fantasy,2,2026-12-21,3950,0,2027-01-04
      Desk Goblins,comedy,1,2026-06-01,5000,3600,2026-06-08
      Desk Goblins,comedy,2,2026-12-21,3600,0,2027-01-04
      Pigeon Court,comedy,1,2026-06-01,5000,3400,2026-06-08
      Pigeon Court,comedy,2,2026-12-21,3400,0,2027-01-04
      Cellar Door,horror,1,2026-06-01,5000,3100,2026-06-08
      Cellar Door,horror,2,2026-12-21,3100,0,2027-01-04

      """
    expect run_on(counts, "--front 4 --new-seats 0 --per-genre 2").stdout == """
      Fair chart as of 2027-01-04, giving readers 14 days to continue

      Front page, with 0 of 4 seats kept for newcomers and a genre limit of 2:
      Rank  Series         Genre    Score  Newcomer
         1  Iron Orchard   fantasy  84.1%  no
        =2  Ninth Lantern  fantasy  81.0%  no
        =2  The Salt Road  fantasy  81.0%  no
         5  Desk Goblins   comedy   70.9%  no

      Ranked by a cautious estimate of the share who reach episode 2:
      Rank  Series         Genre    Score  Expected  Episodes  Readers
         1  Iron Orchard   fantasy  84.1%     85.0%    1 of 1    5,000
        =2  Ninth Lantern  fantasy  81.0%     82.0%    1 of 1    5,000
        =2  The Salt Road  fantasy  81.0%     82.0%    1 of 1    5,000
         4  Paper Crown    fantasy  78.0%     79.0%    1 of 1    5,000
         5  Desk Goblins   comedy   70.9%     72.0%    1 of 1    5,000
         6  Pigeon Court   comedy   66.9%     68.0%    1 of 1    5,000
         7  Cellar Door    horror   60.9%     62.0%    1 of 1    5,000

      Not ranked, as no reader's wait has ended on episodes 1 to 9: none

      Stalled before episode 2, so given no seat: none

      Episodes after which unusually many readers leave: none

      Typical share who continue, by episode:
      Genre        1      2      3    4-5    6-9  10-19    20+
      comedy   74.2%  74.2%  74.2%  74.2%  74.2%  74.2%  74.2%
      fantasy  81.2%  74.2%  74.2%  74.2%  74.2%  74.2%  74.2%
      horror   74.2%  74.2%  74.2%  74.2%  74.2%  74.2%  74.2%

      """
  })
}

test "with every genre full, the page is short" with scenarios {
  with_tool(() => {
    counts = header + """
      Iron Orchard,fantasy,1,2026-06-01,5000,4250,2026-06-08
      Iron Orchard,fantasy,2,2026-12-21,4250,0,2027-01-04
      The Salt Road,fantasy,1,2026-06-01,5000,4100,2026-06-08
      The Salt Road,fantasy,2,2026-12-21,4100,0,2027-01-04
      Ninth Lantern,fantasy,1,2026-06-01,5000,3950,2026-06-08
      Ninth Lantern,fantasy,2,2026-12-21,3950,0,2027-01-04
      Desk Goblins,comedy,1,2026-06-01,5000,3600,2026-06-08
      Desk Goblins,comedy,2,2026-12-21,3600,0,2027-01-04
      Pigeon Court,comedy,1,2026-06-01,5000,3400,2026-06-08
      Pigeon Court,comedy,2,2026-12-21,3400,0,2027-01-04
      Cellar Door,horror,1,2026-06-01,5000,3100,2026-06-08
      Cellar Door,horror,2,2026-12-21,3100,0,2027-01-04

      """
    expect run_on(counts, "--front 6 --per-genre 2").stdout == """
      Fair chart as of 2027-01-04, giving readers 14 days to continue

      Front page, with 3 of 6 seats kept for newcomers and a genre limit of 2:
      Rank  Series         Genre    Score  Newcomer
         1  Iron Orchard   fantasy  84.1%  no
         2  The Salt Road  fantasy  81.0%  no
         4  Desk Goblins   comedy   70.9%  no
         5  Pigeon Court   comedy   66.9%  no
         6  Cellar Door    horror   60.8%  no

      Ranked by a cautious estimate of the share who reach episode 2:
      Rank  Series         Genre    Score  Expected  Episodes  Readers
         1  Iron Orchard   fantasy  84.1%     85.0%    1 of 1    5,000
         2  The Salt Road  fantasy  81.0%     82.0%    1 of 1    5,000
         3  Ninth Lantern  fantasy  78.0%     79.0%    1 of 1    5,000
         4  Desk Goblins   comedy   70.9%     72.0%    1 of 1    5,000
         5  Pigeon Court   comedy   66.9%     68.0%    1 of 1    5,000
         6  Cellar Door    horror   60.8%     62.0%    1 of 1    5,000

      Not ranked, as no reader's wait has ended on episodes 1 to 9: none

      Stalled before episode 2, so given no seat: none

      Episodes after which unusually many readers leave: none

      Typical share who continue, by episode:
      Genre        1      2      3    4-5    6-9  10-19    20+
      comedy   72.9%  72.9%  72.9%  72.9%  72.9%  72.9%  72.9%
      fantasy  80.6%  72.9%  72.9%  72.9%  72.9%  72.9%  72.9%
      horror   72.9%  72.9%  72.9%  72.9%  72.9%  72.9%  72.9%

      """
  })
}

test "a tie for the last seat doesn't seat a series whose genre is full" with scenarios {
  with_tool(() => {
    counts = header + """
      Iron Orchard,fantasy,1,2026-06-01,5000,4250,2026-06-08
      Iron Orchard,fantasy,2,2026-12-21,4250,0,2027-01-04
      The Salt Road,fantasy,1,2026-06-01,5000,3600,2026-06-08
      The Salt Road,fantasy,2,2026-12-21,3600,0,2027-01-04
      Desk Goblins,comedy,1,2026-06-01,5000,3600,2026-06-08
      Desk Goblins,comedy,2,2026-12-21,3600,0,2027-01-04
      Cellar Door,horror,1,2026-06-01,5000,3600,2026-06-08
      Cellar Door,horror,2,2026-12-21,3600,0,2027-01-04
      Long Division,drama,1,2026-06-01,5000,3100,2026-06-08
      Long Division,drama,2,2026-12-21,3100,0,2027-01-04

      """
    expect run_on(counts, "--front 2 --new-seats 0 --per-genre 1").stdout == """
      Fair chart as of 2027-01-04, giving readers 14 days to continue

      Front page, with 0 of 2 seats kept for newcomers and a genre limit of 1:
      Rank  Series        Genre    Score  Newcomer
         1  Iron Orchard  fantasy  84.1%  no
        =2  Cellar Door   horror   70.9%  no
        =2  Desk Goblins  comedy   70.9%  no

      Ranked by a cautious estimate of the share who reach episode 2:
      Rank  Series         Genre    Score  Expected  Episodes  Readers
         1  Iron Orchard   fantasy  84.1%     85.0%    1 of 1    5,000
        =2  Cellar Door    horror   70.9%     72.0%    1 of 1    5,000
        =2  Desk Goblins   comedy   70.9%     72.0%    1 of 1    5,000
        =2  The Salt Road  fantasy  70.9%     72.0%    1 of 1    5,000
         5  Long Division  drama    60.8%     62.0%    1 of 1    5,000

      Not ranked, as no reader's wait has ended on episodes 1 to 9: none

      Stalled before episode 2, so given no seat: none

      Episodes after which unusually many readers leave: none

      Typical share who continue, by episode:
      Genre        1      2      3    4-5    6-9  10-19    20+
      comedy   70.7%  70.7%  70.7%  70.7%  70.7%  70.7%  70.7%
      drama    70.7%  70.7%  70.7%  70.7%  70.7%  70.7%  70.7%
      fantasy  70.7%  70.7%  70.7%  70.7%  70.7%  70.7%  70.7%
      horror   70.7%  70.7%  70.7%  70.7%  70.7%  70.7%  70.7%

      """
  })
}

test "newcomers get all their kept seats, even if they're of one genre" with scenarios {
  with_tool(() => {
    fantasy_newcomers = three_genres.lines().filter(row => {
      not row.contains("Tea, Again") and not row.contains("Night Shift")
    })

    printed = run_on(fantasy_newcomers.join("\n"), "--front 4 --per-genre 1").stdout
    expect printed.lines()[2..9] == [
      "Front page, with 2 of 4 seats kept for newcomers and a genre limit of 1:",
      "Rank  Series         Genre    Score  Newcomer",
      "   1  Iron Orchard   fantasy  84.0%  no",
      "   4  Moth & Mortar  fantasy  75.2%  yes",
      "   5  Glass Harbor   fantasy  72.8%  yes",
      "   6  Desk Goblins   comedy   70.9%  no",
      "",
    ]
  })
}

test "with more kept seats than newcomers, the limit leaves none of them off" with scenarios {
  with_tool(() => {
    counts = header + """
      Ash,comedy,1,2026-11-02,1000,950,2026-01-12
      Birch,drama,1,2026-11-02,1000,940,2026-01-12
      Cedar,horror,1,2026-11-02,1000,930,2026-01-12
      Dawn,fantasy,1,2026-11-02,1000,800,2026-11-09
      Echo,fantasy,1,2026-11-02,1000,790,2026-11-09
      Fable,fantasy,1,2026-11-02,1000,780,2026-11-09

      """
    expect run_on(counts, "--front 4 --new-seats 4 --per-genre 1").stdout == """
      Fair chart as of 2027-01-04, giving readers 14 days to continue

      Front page, with 4 of 4 seats kept for newcomers and a genre limit of 1:
      Rank  Series  Genre    Score  Newcomer
         1  Ash     comedy   93.7%  no
         4  Dawn    fantasy  77.8%  yes
         5  Echo    fantasy  76.8%  yes
         6  Fable   fantasy  75.8%  yes

      Ranked by a cautious estimate of the share who reach episode 2:
      Rank  Series  Genre    Score  Expected  Episodes  Readers
         1  Ash     comedy   93.7%     94.9%    1 of 1    1,000
         2  Birch   drama    92.6%     93.9%    1 of 1    1,000
         3  Cedar   horror   91.5%     92.9%    1 of 1    1,000
         4  Dawn    fantasy  77.8%     80.0%    1 of 1    1,000
         5  Echo    fantasy  76.8%     79.0%    1 of 1    1,000
         6  Fable   fantasy  75.8%     78.0%    1 of 1    1,000

      Not ranked, as no reader's wait has ended on episodes 1 to 9: none

      Stalled before episode 2, so given no seat: none

      Episodes after which unusually many readers leave: none

      Typical share who continue, by episode:
      Genre        1      2      3    4-5    6-9  10-19    20+
      comedy   83.4%  83.4%  83.4%  83.4%  83.4%  83.4%  83.4%
      drama    83.4%  83.4%  83.4%  83.4%  83.4%  83.4%  83.4%
      fantasy  78.6%  83.4%  83.4%  83.4%  83.4%  83.4%  83.4%
      horror   83.4%  83.4%  83.4%  83.4%  83.4%  83.4%  83.4%

      """
  })
}
