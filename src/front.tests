import random
import ./chart as charts
import ./counts
import ./csv_rows { episode_row, header }
import ./dates { days_ago, usual_cutoff }
import ./export
import ./report

// A row's `age` is how many days ago the next episode came out. Its week is long past.
data Line {
  title: Int,
  genre: Text = "comedy",
  episode: Int,
  started: Int,
  continued: Int,
  age: Int,
}

fn Line.row(self) -> Text {
  episode_row("{@title}", @genre, @episode, @started, @continued, "2026-01-05", "{days_ago(@age)}")
}

fn chart_and_page(lines: [Line], plan: Plan) -> (Chart, Page) {
  catalog = counts.read(header + lines.map(line => line.row()).join(""))
  chart = charts.build(catalog, usual_cutoff())
  made = page(chart, catalog, Request { plan, new_days: 90, stall_days: 60 })
  (chart, made)
}

// Few counts make for many ties, and the ages lie on both sides of the wait and of each limit.
fn drawn_lines(edit rng: random.Rng) -> List<Line> {
  var lines = List<Line>()
  furthest = [1, 3, 10][rng.below(3)]
  for title in 0..rng.below(14) {
    for episode in [1, 2, 3, 9, 10] {
      if episode > furthest or rng.below(10) < min(episode, 7) { continue }
      (started, continued) = [(19, 15), (20, 10), (20, 15)][rng.below(3)]
      age = [-1, 0, 15, 15, 60, 60, 61, 90, 91][rng.below(9)]
      lines.push(Line { title, episode, started, continued, age })
    }
  }

  lines
}

fn drawn_plan(edit rng: random.Rng) -> Plan {
  seats = 1 + rng.below(6)
  Plan { seats, new_seats: rng.below(seats + 1), per_genre: none }
}

// How a ranked series stands for the front page, worked out from the rows alone.
data Standing { place: Place, is_new: Bool, has_stalled: Bool, qualifies: Bool, last_age: Int }

fn standing_of(place: Place, lines: [Line], goal: Int) -> Standing {
  out = lines.filter(line => "{line.title}" == place.entry.series and line.age >= 0)
  is_new = out.any(line => line.episode + 1 == 2) and out.all(line => line.age <= 90)
  has_stalled = out.all(line => line.episode + 1 < goal and line.age > 60)
  is_well_read = out.any(line => line.episode <= 9 and line.age > 14 and line.started >= 20)
  Standing {
    place,
    is_new,
    has_stalled,
    qualifies: is_new and is_well_read and not has_stalled,
    last_age: out.map(line => line.age).min() else panic("a ranked series has a release"),
  }
}

fn Standing.score(self) -> Int { @place.entry.score.cautious }

// Makes the page, and checks what holds with or without a genre limit. Returns the series that
// haven't stalled, and those of them that are on the page.
fn checked_seating(lines: [Line], plan: Plan) -> (List<Standing>, List<Standing>) {
  (chart, made) = chart_and_page(lines, plan)
  ranked = chart.places.map(place => standing_of(place, lines, chart.goal))
  expect made.stalled == ranked
    .filter(each => each.has_stalled)
    .map(each => Stalled { place: each.place, last_release: days_ago(each.last_age) })

  // The page has series that haven't stalled, once each and in the chart's order.
  active = ranked.filter(each => not each.has_stalled)
  on = active.filter(each => made.seated.any(seat => seat.place == each.place))
  expect made.seated == on.map(each => Candidate { place: each.place, is_newcomer: each.is_new })

  expect on.count(each => each.qualifies)
    >= min(plan.new_seats, active.count(each => each.qualifies))

  (active, on)
}

test "on drawn platforms, the stalled are listed and the others are seated fairly" (seed: u16) {
  set_time_limit(120s)
  var rng = random.new(seed)
  lines = drawn_lines(edit rng)
  plan = drawn_plan(edit rng)
  (active, on) = checked_seating(lines, plan)
  expect on.size >= min(plan.seats, active.size)
  for off in active.filter(each => not on.has(each)) {
    for other in on.filter(each => each.score() <= off.score()) {
      expect other.qualifies and not off.qualifies
      expect active.count(each => each.qualifies and each.score() > other.score()) < plan.new_seats
    }
  }
}

// A third of the series become dramas.
fn in_two_genres(lines: [Line]) -> List<Line> {
  lines.map(line => Line { ..line, genre: if line.title % 3 == 0 { "drama" } else { "comedy" } })
}

test "on drawn platforms, a genre limit leaves off only those whose genre is full" (seed: u16) {
  set_time_limit(120s)
  var rng = random.new(seed)
  lines = in_two_genres(drawn_lines(edit rng))
  limit = 1 + rng.below(2)
  plan = Plan { ..drawn_plan(edit rng), per_genre: limit }
  (active, on) = checked_seating(lines, plan)
  for off in active.filter(each => not on.has(each)) {
    genre = off.place.entry.genre
    better = on.count(each => each.place.entry.genre == genre and each.score() > off.score())
    if better >= limit { continue }
    expect on.size >= plan.seats
    for other in on.filter(each => each.score() <= off.score()) {
      expect other.qualifies and not off.qualifies
      expect on.count(each => each.qualifies and each.score() > other.score()) < plan.new_seats
    }
  }
}

test "a genre limit changes nothing outside the front page" (seed: u16) {
  set_time_limit(120s)
  var rng = random.new(seed)
  lines = in_two_genres(drawn_lines(edit rng))
  plan = drawn_plan(edit rng)
  (chart, unlimited) = chart_and_page(lines, plan)
  (limited_chart, limited) = chart_and_page(lines, Plan { ..plan, per_genre: 1 })

  (_, some(after)) = report.text(chart, unlimited).cut_text("Ranked by") else panic("it's printed")
  expect report.text(limited_chart, limited).ends_with(after)

  (_, some(rest)) =
    export.json_text(chart, unlimited).cut_text(`"stalled":`) else panic("it's there")
  expect export.json_text(limited_chart, limited).ends_with(rest)
}

test "the order of the rows makes no difference to the page" (seed: u16) {
  set_time_limit(120s)
  var rng = random.new(seed)
  lines = drawn_lines(edit rng)
  plan = drawn_plan(edit rng)
  var shuffled = copy lines
  rng.shuffle(edit shuffled)
  expect chart_and_page(shuffled, plan) == chart_and_page(lines, plan)
}

test "a well-read episode past the ninth doesn't earn a kept seat" {
  line = Line { title: 1, episode: 1, started: 19, continued: 5, age: 30 }
  lines = [
    line,
    Line { ..line, episode: 10, started: 500, continued: 490 },
    Line { ..line, title: 2, started: 500, continued: 400 },
    Line { ..line, title: 2, episode: 2, age: 100 },
  ]
  plan = Plan { seats: 1, new_seats: 1, per_genre: none }
  expect chart_and_page(lines, plan).1.seated.map(seat => seat.place.entry.series) == ["2"]
}

test "a front page changes nothing else in the text or the JSON" (seed: u16) {
  set_time_limit(120s)
  var rng = random.new(seed)
  lines = drawn_lines(edit rng)
  (chart, made) = chart_and_page(lines, drawn_plan(edit rng))

  var sections = report.text(chart, made).split_text("\n\n").map(section => "{section}")
  expect sections.remove(4).starts_with("Stalled before")
  expect sections.remove(1).starts_with("Front page")
  expect sections.join("\n\n") == report.text(chart, none)

  document = export.json_text(chart, made)
  (before, some(rest)) = document.cut_text(`"front_page":`) else panic("it was asked for")
  (_, some(after)) = rest.cut_text(`"ranked":`) else panic("the ranking comes next")
  expect before + `"ranked":` + after == export.json_text(chart, none)
}
