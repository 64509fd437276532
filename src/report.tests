import json
import ./dates { usual_cutoff }
import ./export
import ./ranking { Entry }
import ./scores { Score }

// With so few scores, drawn series are often tied.
table Level | thousandths: Thousandths | shown: Str | share: F64 {
  lowest    | 0                        | "0.0%"     | 0.0
  low       | 9                        | "0.9%"     | 0.009
  middle    | 10                       | "1.0%"     | 0.01
  highest   | 999                      | "99.9%"    | 0.999
}

fn chart_of(levels: [Level]) -> Chart {
  entries = List.filled_by(levels.size, at => Entry {
    series: "s{at}",
    genre: "comedy",
    score: Score { cautious: levels[at].thousandths, expected: 0.5 },
    episodes: 2,
    readers: 1000,
  })

  Chart {
    cutoff: usual_cutoff(),
    goal: 10,
    places: ranking.rank(entries),
    unranked: [],
    drops: [],
    patterns: Map(),
  }
}

test "the text and the JSON show each series once, with its rank and its tie" (
  levels: List<Level>,
) {
  drawn = chart_of(levels)
  lines = text(drawn, none).lines().map(line => line.words().list().join(" "))
  document = json.parse(export.json_text(drawn, none))
  items = document.at("ranked").items().list()
  expect lines.count(line => line.contains("comedy")) == levels.size
  expect items.size == levels.size

  for at, level in levels {
    rank = 1 + levels.count(other => other.thousandths > level.thousandths)
    is_tied = levels.count(other => other == level) > 1
    mark = if is_tied { "=" } else { "" }
    expect lines.has("{mark}{rank} s{at} comedy {level.shown} 50.0% 2 of 9 1,000")

    item = items.first_where(other => other.at("series").text() == "s{at}")
      else panic("the series is missing")
    expect item.at("rank").int() == rank and item.at("tied").bool() == is_tied
    expect item.at("score").float() == level.share
  }
}
