import random
import ./counts
import ./csv_rows { episode_row, header, series_rows }
import ./dates { usual_cutoff }

// With so few choices, generated rows often share a series, an episode or a genre.
table Title | genre: Str {
  ant       | "comedy"
  bee       | "comedy"
  cat       | "comedy"
  dog       | "comedy"
  eel       | "horror"
}

table Number | value: Int | group: Str | next_released: Str {
  first      | 1          | "1"        | "2026-10-01"
  second     | 2          | "2"        | "2026-10-08"
  fresh      | 3          | "3"        | "2026-12-21"
  sixth      | 6          | "6-9"      | "2026-10-12"
  ninth      | 9          | "6-9"      | "2026-10-15"
  tenth      | 10         | "10-19"    | "2026-10-22"
  nineteenth | 19         | "10-19"    | "2026-10-26"
  twentieth  | 20         | "20+"      | "2026-10-29"
}

// An episode's weeks can't overlap, so they begin on Mondays or on Tuesdays. The 14th is the last
// first day whose wait has ended, and the 15th is the first whose wait hasn't.
table Week     | monday: Str  | tuesday: Str {
  long_ago     | "2026-10-05" | "2026-10-06"
  just_ended   | "2026-12-14" | "2026-12-08"
  nearly_ended | "2026-12-21" | "2026-12-15"
}

data Line { title: Title, number: Number, week: Week, continued: u8, stopped: u8 }
type Lines = List<Line> where it.size <= 20

// As of 2027-01-04, with a wait of 14 days.
fn Line.is_waiting(self) -> Bool { @week is :nearly_ended or @number is :fresh }

fn Line.started(self) -> Int { Int(@continued) + @stopped }

fn Line.date(self) -> Str {
  if (Int(@title) + Int(@number)) % 2 == 0 { @week.monday } else { @week.tuesday }
}

// The reader rejects a repeated week, so only the last line for each is kept.
fn distinct(lines: Lines) -> List<Line> {
  Map.of(lines, line => ((line.title, line.number, line.week), line)).values()
}

fn chart_of_text(text: Str) -> Chart { build(counts.read(text), usual_cutoff()) }

fn Line.row(self) -> Text {
  (week, released) = (@date(), @number.next_released)
  episode_row(@title.name, @title.genre, @number.value, @started(), @continued, week, released)
}

fn chart_of(lines: [Line]) -> Chart {
  chart_of_text(header + lines.map(line => line.row()).join(""))
}

test "every series is listed once, and is ranked if it's eligible" (generated: Lines) {
  set_time_limit(120s)
  lines = distinct(generated)
  chart = chart_of(lines)
  for title in Title.all {
    own = lines.filter(line => line.title == title)
    eligible =
      own.any(line => line.number.value < 10 and not line.is_waiting() and line.started() > 0)
    expect chart.places.count(place => place.entry.series == title.name) == Int(eligible)
    expect chart.unranked.count(other => other.series == title.name)
      == Int(not own.is_empty() and not eligible)
  }
}

test "a crowd of waiting readers changes no score, rank, drop or pattern" (generated: Lines) {
  set_time_limit(120s)
  lines = distinct(generated)
  crowded = lines.map(line => {
    if line.is_waiting() { Line { ..line, continued: 0, stopped: 255 } } else { line }
  })

  expect chart_of(crowded) == chart_of(lines)
}

test "the order of the rows makes no difference" (generated: Lines, seed: u16) {
  set_time_limit(120s)
  lines = distinct(generated)
  var shuffled = copy lines, rng = random.new(seed)
  rng.shuffle(edit shuffled)
  expect chart_of(shuffled) == chart_of(lines)
}

// Draws most of the possible lines, with episodes on both sides of 20 readers. Generated Lines are
// too sparse to give a genre a pattern of its own.
fn busy_platform(edit rng: random.Rng) -> List<Line> {
  var lines = List<Line>()
  for number in Number.all {
    most = 4 + rng.below(24)
    for title in Title.all {
      for week in Week.all {
        if rng.below(4) == 0 { continue }
        (continued, stopped) = (u8(rng.below(most)), u8(rng.below(most)))
        lines.push(Line { title, number, week, continued, stopped })
      }
    }
  }

  lines
}

test "neither waiting readers nor the rows' order changes a busy platform's chart" (seed: u16) {
  set_time_limit(120s)
  var rng = random.new(seed)
  lines = busy_platform(edit rng)
  var changed = lines.map(line => {
    if line.is_waiting() {
      Line { ..line, continued: u8(rng.below(256)), stopped: 255 }
    } else {
      line
    }
  })

  rng.shuffle(edit changed)
  expect chart_of(changed) == chart_of(lines)
}

// Whether the wait has ended for 20 readers of this line's episode, over all its weeks.
fn Line.is_well_read(self, lines: [Line]) -> Bool {
  weeks = lines.filter(line => line.title == @title and line.number == @number)
  weeks.filter(line => not line.is_waiting()).sum(line => line.started()) >= 20
}

fn Line.is_thin_beside_well_read(self, lines: [Line]) -> Bool {
  not @is_well_read(lines)
    and lines.any(line => line.number.group == @number.group and line.is_well_read(lines))
}

test "beside a well-read episode, thin ones change no pattern and no other series" (
  seed: u16,
  title: Title,
) {
  set_time_limit(120s)
  var rng = random.new(seed)
  lines = busy_platform(edit rng)
  chart = chart_of(lines)
  without =
    chart_of(lines.filter(line => line.title != title or not line.is_thin_beside_well_read(lines)))
  for genre, pattern in without.patterns { expect pattern == chart.patterns[genre] }
  expect without.places.map(place => place.entry).filter(entry => entry.series != title.name)
    == chart.places.map(place => place.entry).filter(entry => entry.series != title.name)
  expect without.drops.filter(drop => drop.series != title.name)
    == chart.drops.filter(drop => drop.series != title.name)
}

test "series with the same counts are tied" {
  line = Line { title: :ant, number: :first, week: :long_ago, continued: 200, stopped: 20 }
  chart = chart_of([
    line,
    Line { ..line, title: :bee, stopped: 150 },
    Line { ..line, title: :cat },
    Line { ..line, title: :dog, week: :nearly_ended },
  ])
  expect chart.places.map(place => (place.rank, place.is_tied, place.entry.series))
    == [(1, true, "ant"), (1, true, "cat"), (3, false, "bee")]
  expect chart.unranked == [Unranked { series: "dog", genre: "comedy" }]
}

table Extreme | size: Int {
  nobody      | 0
  one         | 1
  half        | 5_000_000_000
}

type Extremes = List<(Extreme, Extreme)> where 1 <= it.size <= 4

// Each series repeats its counts for 20 episodes, which pushes every group's pattern to its limit.
test "the most lopsided counts give a chart" (extremes: Extremes) {
  set_time_limit(120s)
  var text: Text = header
  for at, (continued, lost) in extremes {
    for episode in 1..=20 {
      text += episode_row("{at}", "comedy", episode, continued.size + lost.size, continued.size)
    }
  }

  chart = chart_of_text(text)
  expect chart.places.size == extremes.count(counts => counts != (:nobody, :nobody))
  expect chart.places.all(place => 0.0 < place.entry.score.expected < 1.0)
}

// The percentages of readers who leave episodes 1 to 9 of an ordinary series.
const ordinary_losses = [40, 20, 10, 6, 6, 4, 4, 4, 4]

// The readers of a series that loses `leakiness` percent as many as an ordinary one.
fn dwindling(
  audience: Int,
  episodes: Int,
  leakiness: Int,
  losses: [Int] = ordinary_losses,
) -> List<Int> {
  var readers: List<Int> = [audience]
  for at in 0..episodes {
    readers.push(readers[at] - (readers[at] * losses[at] * leakiness).ceil_div(10_000))
  }

  readers
}

// Draws a series called Large, in genre 0, and up to eight others that keep their readers no
// better. They may be all alike or far apart, which makes the patterns strong or weak.
fn platform_led_by_large(edit rng: random.Rng) -> Text {
  best = 10 + rng.below(91)
  spread = [1, 30, 140][rng.below(3)]
  large = dwindling([1000, 5000, 50_000][rng.below(3)], 9, best)
  var text = header + series_rows("Large", "genre 0", large)
  for other in 0..rng.below(9) {
    audience = [10, 30, 300, 50_000][rng.below(4)]
    episodes = min(1 + rng.below(16), 9)
    genre = "genre {rng.below(2)}"
    readers = dwindling(audience, episodes, best + rng.below(spread))
    text += series_rows("Other {other}", genre, readers)
  }

  text
}

fn Chart.rank_of(self, title: Str) -> Int {
  place = @places.first_where(other => other.entry.series == title) else panic("it's ranked")
  place.rank
}

test "up to five lucky readers don't beat the large audience that stays best" (seed: u16) {
  set_time_limit(120s)
  var rng = random.new(seed)
  var text = platform_led_by_large(edit rng)

  // Three series would be enough to give a genre a pattern, and genre 2 has no others.
  genre = rng.below(3)
  text += series_rows("Lucky", "genre {genre}", dwindling(5, 9, leakiness: 0))
  for title in ["Charmed", "Blessed"] {
    readers = dwindling(1 + rng.below(5), min(1 + rng.below(16), 9), leakiness: 0)
    text += series_rows(title, "genre {genre}", readers)
  }

  chart = chart_of_text(text)
  for title in ["Lucky", "Charmed", "Blessed"] {
    expect chart.rank_of("Large") < chart.rank_of(title)
  }
}

// Large's genre loses up to 1.8 times as many readers as it does after episode 1. Where its genre
// is far leakier than that, the lucky can still win, as README.md says.
test "five lucky readers lose even to an audience with a steep start or a leakier genre" (
  seed: u16,
) {
  set_time_limit(120s)
  var rng = random.new(seed)
  var loyal: List<Int> = copy ordinary_losses[..]
  loyal[0] = 10 + rng.below(56)
  leaky = loyal.map(loss => loss + rng.below(min(loss / 2, 15) + 1))
  large = dwindling([1000, 100_000][rng.below(2)], 9, 100, loyal)
  var text = header + series_rows("Large", "genre 0", large)
  for genre, losses in [leaky, loyal] {
    readers = dwindling(50_000, 9, 120, losses)
    for other in 0..[0, 3, 12][rng.below(3)] {
      text += series_rows("Other {genre} {other}", "genre {genre}", readers)
    }
  }

  for genre in 0..3 {
    text += series_rows("Lucky {genre}", "genre {genre}", dwindling(5, 9, leakiness: 0))
  }

  chart = chart_of_text(text)
  for genre in 0..3 {
    expect chart.rank_of("Large") < chart.rank_of("Lucky {genre}")
  }
}

// This records the exception to rule 5 in NOTES.md. It isn't an aim.
test "five lucky readers still pass the best audience if its genre is far leakier than theirs" {
  var text = header
    + series_rows("Large", "genre 0", dwindling(1000, 9, 100))
    + series_rows("Lucky", "genre 1", dwindling(5, 9, 0))
  leaky = [70, 60, 40, 24, 24, 16, 16, 16, 16]
  for other in 0..30 {
    text += series_rows("Leaky {other}", "genre 0", dwindling(50_000, 9, 100, leaky))
    text += series_rows("Loyal {other}", "genre 1", dwindling(50_000, 9, 105))
  }

  chart = chart_of_text(text)
  expect chart.rank_of("Lucky") < chart.rank_of("Large")
}

test "up to five unlucky readers get nothing flagged, where a thousand do" (seed: u16) {
  set_time_limit(120s)
  var rng = random.new(seed)
  var text = platform_led_by_large(edit rng)
  genre = rng.below(3)
  for episode in 1..=12 {
    unlucky = 1 + rng.below(5)
    text += episode_row("Large", "genre 0", episode, unlucky, 0, week: "2026-10-12")
    text += episode_row("Unlucky", "genre {genre}", episode, unlucky, 0)

    // These are waiting.
    text += episode_row("Unlucky", "genre {genre}", episode, 1000, 0, week: "2026-12-28")
  }

  // A cliff weakens its own group's pattern, so each platform has just one.
  cliff = 2 + rng.below(8)
  text += episode_row("Cliff", "genre 3", cliff, 1000, 0)

  flagged = chart_of_text(text).drops.filter(drop => not drop.series.starts_with("Other"))
  expect flagged.map(drop => (drop.series, drop.episode)) == [("Cliff", cliff)]
}

// Each genre has six series already, so that the outliers don't take it past three or six.
test "a few outliers change no other series' score or drops" (seed: u16) {
  set_time_limit(120s)
  var rng = random.new(seed), text: Text = header
  episodes = 1 + rng.below(9)
  for at in 0..12 + rng.below(6) {
    audience = [300, 5000, 50_000][rng.below(3)]
    readers = dwindling(audience, episodes, 20 + rng.below(100))
    text += series_rows("Other {at}", "genre {at % 2}", readers)
  }

  // The others keep over half of their readers at each episode, and these under a quarter.
  var outliers = ""
  episode = 1 + rng.below(episodes)
  for at in 0..1 + rng.below(5) {
    readers = [20, 1000, 10_000_000_000][rng.below(3)]
    genre = "genre {rng.below(3)}"
    outliers += episode_row("Outlier {at}", genre, episode, readers, readers * rng.below(25) / 100)
  }

  (before, after) = (chart_of_text(text), chart_of_text(text + outliers))
  expect after.places.map(place => place.entry).filter(entry => entry.series.starts_with("Other"))
    == before.places.map(place => place.entry)
  expect after.drops.filter(drop => drop.series.starts_with("Other")) == before.drops
}

test "however alike the others, an episode that nearly all leave is flagged, and not excused" (
  seed: u16,
) {
  set_time_limit(120s)
  var rng = random.new(seed), text: Text = header
  spread = [1, 5, 50][rng.below(3)]
  for at in 0..6 + rng.below(20) {
    text += series_rows("Other {at}", "genre {at % 2}", dwindling(5000, 9, 100 - rng.below(spread)))
  }

  (episode, readers) = (1 + rng.below(9), [12, 19, 20, 50, 100, 400][rng.below(6)])
  continued = rng.below(readers / 20 + 1)
  chart =
    chart_of_text(text + episode_row("Dead", "genre {rng.below(3)}", episode, readers, continued))
  expect chart.drops.map(drop => (drop.series, drop.episode)) == [("Dead", episode)]

  // It's given no more credit than if two more readers had come, and stayed.
  dead = chart.places.first_where(place => place.entry.series == "Dead") else panic("it's ranked")
  expect dead.entry.score.expected <= F64(continued + 2) / F64(readers + 2)
}

test "where losses fall smoothly, only a planted drop is flagged from episode 20 on" (seed: u16) {
  set_time_limit(120s)
  var rng = random.new(seed), text: Text = header, planted = List<(Text, Int)>()
  for title in 0..2 + rng.below(3) {
    length = [25, 60, 200][rng.below(3)]
    drop = 20 + rng.below(2 * length)  // This is often past the end.
    if drop <= length { planted.push(("{title}", drop)) }

    var readers = [100_000, 10_000_000_000][rng.below(2)]
    loyalty = 2 + rng.below(40)
    for episode in 1..=length {
      lost = readers / if episode == drop { 3 } else { episode + loyalty }
      text += episode_row("{title}", "genre {title % 2}", episode, readers, readers - lost)
      readers -= lost
    }
  }

  late = chart_of_text(text).drops.filter(drop => drop.episode >= 20)
  expect late.map(drop => (drop.series, Int(drop.episode))) == planted
}

test "every drop is listed, by title and then episode, even for a series that isn't ranked" {
  var text: Text = header
  for episode in [11, 10] {
    for title in ["b", "c", "d"] { text += episode_row(title, "genre 0", episode, 1000, 950) }
    for title in ["e", "a"] { text += episode_row(title, "genre 0", episode, 1000, 100) }
  }

  chart = chart_of_text(text)
  expect chart.places.is_empty()
  expect chart.drops.map(drop => (drop.series, drop.episode))
    == [("a", 10), ("a", 11), ("e", 10), ("e", 11)]
}

test "a newcomer that keeps all its readers doesn't rank below one that loses a tenth" {
  var text: Text = header
  for episode in 1..=9 { text += episode_row("Friends", "genre 0", episode, 30, 30) }
  text += series_rows("Leaky", "genre 0", [1000, 900, 700])
  text += series_rows("Keeps all", "genre 0", [1000, 1000])
  text += series_rows("Keeps most", "genre 0", [1000, 900])

  chart = chart_of_text(text)
  expect chart.rank_of("Keeps all") <= chart.rank_of("Keeps most")
}

test "of two newcomers in a genre, the one that keeps more never ranks lower" (seed: u16) {
  set_time_limit(120s)
  var rng = random.new(seed), text: Text = header

  // A few series that are far apart give weak patterns.
  for other in 0..1 + rng.below(3) {
    leakiness = [0, 0, 20, 100][rng.below(4)]
    readers = dwindling(20 + rng.below(1000), 1 + rng.below(9), leakiness)
    text += series_rows("Other {other}", "genre 0", readers)
  }

  percents = [60, 85, 90, 95, 100]
  for percent in percents {
    text += episode_row("{percent}", "genre 0", 1, 1000, 10 * percent)
  }

  chart = chart_of_text(text)
  ranks = percents.reversed().map(percent => chart.rank_of("{percent}"))
  expect ranks == ranks.sorted()
}

test "however young the platform, a huge audience scores the share that was seen to stay" (
  seed: u16,
) {
  set_time_limit(120s)
  var rng = random.new(seed), text: Text = header, seen = List<F64>()

  // The evidence stops at the end of some group. Readers are still waiting on the later episodes.
  settled = [1, 2, 3, 5, 9][rng.below(5)]
  for title in 0..1 + rng.below(5) {
    var share = 1.0
    for episode in 1..=9 {
      percent = 30 + rng.below(70)
      week = if episode <= settled { "2026-10-05" } else { "2026-12-28" }
      continued = 1_000_000 * percent
      text += episode_row("{title}", "genre {title % 2}", episode, 100_000_000, continued, week)
      if episode <= settled { share *= F64(percent) / 100.0 }
    }

    seen.push(share)
  }

  chart = chart_of_text(text + episode_row("Old", "genre 0", 10 + rng.below(20), 400, 380))
  expect chart.places.size == seen.size
  for place in chart.places {
    share = seen[place.entry.series.to_int() else panic("the titles are numbers")]
    expect place.entry.score.expected.is_near(share, 0.0001)
    expect share - 0.0012 < F64(place.entry.score.cautious) / 1000.0 <= share
  }
}

test "a small genre's drops are all flagged, however many of its series have one" (seed: u16) {
  set_time_limit(120s)
  var rng = random.new(seed), text: Text = header, planted = List<Text>()
  episode = 1 + rng.below(25)
  for other in 0..15 + rng.below(10) {
    genre = "genre {1 + rng.below(3)}"
    text += episode_row("Other {other}", genre, episode, 5000, 4400 + rng.below(350))
  }

  // Thin series don't make the genre large enough to set its own standard.
  for thin in 0..rng.below(8) {
    text += episode_row("Thin {thin}", "genre 0", episode, 19, 17)
  }

  for member in 0..1 + rng.below(5) {
    has_drop = rng.below(4) > 0
    continued = if has_drop { 2000 + rng.below(750) } else { 4400 + rng.below(350) }
    text += episode_row("Member {member}", "genre 0", episode, 5000, continued)
    if has_drop { planted.push("Member {member}") }
  }

  expect chart_of_text(text).drops.map(drop => drop.series) == planted
}
