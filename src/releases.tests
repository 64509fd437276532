import ./counts
import ./csv_rows { episode_row, header }
import ./dates { date, days_ago, today }

// Takes each row's episode and next_released. Nobody has read any of them.
fn series_of(rows: [(Int, Date?)]) -> Series {
  var text: Text = header
  for (episode, next_released) in rows {
    cell = next_released.map(day => "{day}") else ""
    text += episode_row("Moth", "fantasy", episode, 0, 0, week: "2020-01-06", released: cell)
  }

  counts.read(text)["Moth"]
}

fn is_new(rows: [(Int, Date?)], new_days: Days = 90) -> Bool {
  is_newcomer(series_of(rows), today(), new_days)
}

fn is_stalled(rows: [(Int, Date?)], goal: Goal = 10, stall_days: Days = 60) -> Bool {
  has_stalled(series_of(rows), today(), goal, stall_days)
}

test "a series is new until any of its releases is too old" {
  expect is_new([(1, days_ago(90)), (2, days_ago(5)), (3, none)])
  expect not is_new([(1, days_ago(91)), (2, days_ago(5))])
  expect not is_new([(1, days_ago(5)), (12, days_ago(91))])
  expect is_new([(1, today())], new_days: 0)
  expect not is_new([(1, days_ago(1))], new_days: 0)
}

test "a newcomer needs a release of episode 2" {
  expect not is_new([(2, days_ago(5))])
  expect not is_new([(1, none), (2, days_ago(5))])
  expect not is_new([(1, days_ago(-1)), (2, days_ago(5))])
}

test "a series stalls once all its releases are too old" {
  expect is_stalled([(1, days_ago(100)), (2, days_ago(61)), (3, none)])
  expect not is_stalled([(1, days_ago(100)), (2, days_ago(60))])
  expect not is_stalled([(1, days_ago(60)), (2, days_ago(100))])
  expect is_stalled([(1, days_ago(1))], stall_days: 0)
  expect not is_stalled([(1, today())], stall_days: 0)
}

test "a series that has released the goal, or a later episode, never stalls" {
  goal = each(2, 3, 4, 6, 10)
  expect not is_stalled([(goal - 1, days_ago(5000))], goal)
  expect not is_stalled([(Int.max_value(), days_ago(5000))], goal)
  expect goal == 2 or is_stalled([(goal - 2, days_ago(5000)), (goal - 1, none)], goal)
}

test "a promised episode doesn't keep a series from stalling" {
  expect is_stalled([(1, days_ago(61)), (2, days_ago(-1))])
  expect is_stalled([(1, days_ago(61)), (9, date("9999-12-31"))])
}

test "with endless days, every series is new and none stalls" {
  expect is_new([(1, date("0001-01-01"))], new_days: Int.max_value())
  expect not is_stalled([(1, date("0001-01-01"))], stall_days: Int.max_value())
}

test "the last release goes by the day, and isn't a promised one" {
  series = series_of([(3, days_ago(-1)), (1, days_ago(70)), (2, days_ago(200)), (4, none)])
  expect last_day(series, today()) == days_ago(70)
  expect last_day(series, days_ago(-1)) == days_ago(-1)
  expect last_day(series, days_ago(201)) is none
}
