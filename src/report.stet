// Lays the chart out as text, for people.
import unicode { Align }
import ./bounds { Thousandths }
import ./chart { Chart, Unranked }
import ./front { Page, Stalled }
import ./genres { Group }
import ./goals { Goal }
import ./ranking { Place }
import ./seating { Candidate }

fn percent(share: F64) -> Text { "{(100.0 * share).to_fixed(1)}%" }

fn score_text(score: Thousandths) -> Text { "{score / 10}.{score % 10}%" }

fn rank_text(place: Place) -> Text {
  if place.is_tied { "={place.rank}" } else { "{place.rank}" }
}

// The cell has the place's rank, with = in front exactly if it's tied.
spec fn shows_rank(cell: Text, place: Place) -> Bool {
  cell.bytes == (if place.is_tied { "=" } else { "" }).bytes + signed_decimal(place.rank)
}

// The row begins with the place's rank, title, genre and score.
spec fn shows_place(row: [Text], place: Place) -> Bool {
  opaque
  score = place.entry.score.cautious
  row.size >= 4
    and shows_rank(row[0], place)
    and row[1] == place.entry.series
    and row[2] == place.entry.genre
    and row[3] == "{score / 10}.{score % 10}%"
}

// There's one row for each place, in order.
spec fn shows_places(rows: [List<Text>], places: [Place]) -> Bool {
  rows.size == places.size
    and every at, place in places { rows[at].size == 7 and shows_place(rows[at], place) }
}

spec fn shows_seated(rows: [List<Text>], seated: [Candidate]) -> Bool {
  rows.size == seated.size and every at, seat in seated {
    rows[at].size == 5
      and shows_place(rows[at], seat.place)
      and rows[at][4] == if seat.is_newcomer { "yes" } else { "no" }
  }
}

spec fn shows_stalled(rows: [List<Text>], stalled: [Stalled]) -> Bool {
  rows.size == stalled.size and every at, each in stalled {
    rows[at].size == 3
      and shows_rank(rows[at][0], each.place)
      and rows[at][1] == each.place.entry.series
      and rows[at][2] == "{each.last_release}"
  }
}

spec fn shows_unranked(rows: [List<Text>], unranked: [Unranked]) -> Bool {
  rows.size == unranked.size
    and every at, other in unranked { rows[at] == [other.series, other.genre] }
}

fn section(title: Str, columns: [(Str, Align)], rows: [List<Text>]) -> Text {
  claim rows.is_empty() or any unicode.format_table(lines, _) returned laid_out {
    lines.size > 0 and lines[1..] == rows and result.ends_with(laid_out)
  }

  if rows.is_empty() { return "{title}: none\n" }
  var lines = List<List<Text>>()
  lines.push(columns.map(((heading, _)) => "{heading}"))
  lines.extend(rows)
  "{title}:\n" + unicode.format_table(lines, columns.map(((_, align)) => align))
}

fn front_section(page: Page) -> Text {
  claim page.seated.is_empty() or any unicode.format_table(lines, _) returned laid_out {
    lines.size > 0 and shows_seated(lines[1..], page.seated) and result.ends_with(laid_out)
  }

  plan = page.request.plan
  seats = plan.seats.with_noun("seat", "seats")
  var title = "Front page, with {plan.new_seats.with_commas()} of {seats} kept for newcomers"
  if plan.per_genre is some(limit) { title += " and a genre limit of {limit.with_commas()}" }

  section(
    title,
    [("Rank", :right), ("Series", :left), ("Genre", :left), ("Score", :right), ("Newcomer", :left)],
    page.seated.map(seat => [
      rank_text(seat.place),
      seat.place.entry.series,
      seat.place.entry.genre,
      score_text(seat.place.entry.score.cautious),
      if seat.is_newcomer { "yes" } else { "no" },
    ]),
  )
}

fn places_section(chart: Chart) -> Text {
  claim chart.places.is_empty() or any unicode.format_table(lines, _) returned laid_out {
    lines.size > 0 and shows_places(lines[1..], chart.places) and result.ends_with(laid_out)
  }

  section(
    "Ranked by a cautious estimate of the share who reach episode {chart.goal}",
    [
      ("Rank", :right),
      ("Series", :left),
      ("Genre", :left),
      ("Score", :right),
      ("Expected", :right),
      ("Episodes", :right),
      ("Readers", :right),
    ],
    chart.places.map(place => [
      rank_text(place),
      place.entry.series,
      place.entry.genre,
      score_text(place.entry.score.cautious),
      percent(place.entry.score.expected),
      "{place.entry.episodes} of {chart.goal - 1}",
      place.entry.readers.with_commas(),
    ]),
  )
}

fn unranked_section(chart: Chart) -> Text {
  claim chart.unranked.is_empty() or any unicode.format_table(lines, _) returned laid_out {
    lines.size > 0 and shows_unranked(lines[1..], chart.unranked) and result.ends_with(laid_out)
  }

  section(
    "Not ranked, as no reader's wait has ended on episodes 1 to {goals.max_goal - 1}",
    [("Series", :left), ("Genre", :left)],
    chart.unranked.map(unranked => [unranked.series, unranked.genre]),
  )
}

fn stalled_section(page: Page, goal: Goal) -> Text {
  claim page.stalled.is_empty() or any unicode.format_table(lines, _) returned laid_out {
    lines.size > 0 and shows_stalled(lines[1..], page.stalled) and result.ends_with(laid_out)
  }

  section(
    "Stalled before episode {goal}, so given no seat",
    [("Rank", :right), ("Series", :left), ("Last release", :left)],
    page.stalled.map(stalled => [
      rank_text(stalled.place),
      stalled.place.entry.series,
      "{stalled.last_release}",
    ]),
  )
}

fn drops_section(chart: Chart) -> Text {
  section(
    "Episodes after which unusually many readers leave",
    [
      ("Series", :left),
      ("Episode", :right),
      ("Readers", :right),
      ("Left", :right),
      ("Typical", :right),
    ],
    chart.drops.map(drop => [
      drop.series,
      "{drop.episode}",
      drop.readers.with_commas(),
      percent(F64(drop.lost) / F64(drop.readers)),
      percent(drop.typical_loss),
    ]),
  )
}

fn patterns_section(chart: Chart) -> Text {
  var columns: List<(Str, Align)> = [("Genre", :left)], rows = List<List<Text>>()
  for group in Group.all { columns.push((group.episodes, :right)) }
  for genre in chart.patterns.keys().sorted() {
    pattern = chart.patterns[genre].for_scores
    rows.push([genre] + pattern.groups.map(typical => percent(typical.mean())))
  }

  section("Typical share who continue, by episode", columns, rows)
}

// Adds a section after a blank line.
fn add_section(edit output: Text, added: Text) {
  claim every part: Text {
    if (old output).contains(part) or added.ends_with(part) { output.contains(part) }
  }

  output += "\n" + added
}

pub fn text(chart: Chart, front_page: Page?) -> Text {
  // Below its headings, one table has just the places, and another just the series that aren't
  // ranked.
  claim chart.places.is_empty() or any unicode.format_table(lines, _) returned laid_out {
    lines.size > 0 and shows_places(lines[1..], chart.places) and result.contains(laid_out)
  }

  claim chart.unranked.is_empty() or any unicode.format_table(lines, _) returned laid_out {
    lines.size > 0 and shows_unranked(lines[1..], chart.unranked) and result.contains(laid_out)
  }

  // With a front page, one has just the seated, and another just the stalled.
  claim if front_page is some(page) and not page.seated.is_empty() {
    any unicode.format_table(lines, _) returned laid_out {
      lines.size > 0 and shows_seated(lines[1..], page.seated) and result.contains(laid_out)
    }
  }

  claim if front_page is some(page) and not page.stalled.is_empty() {
    any unicode.format_table(lines, _) returned laid_out {
      lines.size > 0 and shows_stalled(lines[1..], page.stalled) and result.contains(laid_out)
    }
  }

  wait = chart.cutoff.wait_days.with_noun("day", "days")
  var output = "Fair chart as of {chart.cutoff.as_of}, giving readers {wait} to continue\n"
  if front_page is some(page) { add_section(edit output, front_section(page)) }
  add_section(edit output, places_section(chart))
  add_section(edit output, unranked_section(chart))
  if front_page is some(page) { add_section(edit output, stalled_section(page, chart.goal)) }
  add_section(edit output, drops_section(chart))
  add_section(edit output, patterns_section(chart))
  output
}
