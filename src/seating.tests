import ./ranking { Entry }
import ./scores { Score }

table Kind | is_newcomer: Bool | readers: Int {
  veteran  | false             | 5000
  newcomer | true              | 20
  thin     | true              | 19
}

type Genre = comedy | fantasy | horror

// Names the candidates a, b, c and so on.
fn candidates_of(given: [(Kind, Int, Genre)]) -> List<Candidate> {
  List.filled_by(given.size, at => {
    (kind, cautious, genre) = given[at]
    entry = Entry {
      series: "{Char(u8(97 + at))}",
      genre: genre.name,
      score: Score { cautious, expected: 0.5 },
      episodes: 1,
      readers: kind.readers,
    }

    Candidate { place: Place { rank: 1, is_tied: false, entry }, is_newcomer: kind.is_newcomer }
  })
}

fn seated_by(given: [(Kind, Int, Genre)], plan: Plan) -> Text {
  seat(candidates_of(given), plan).map(each => each.place.entry.series).join("")
}

// With one genre, and no limit.
fn seated(given: [(Kind, Int)], seats: Seats, new_seats: Seats) -> Text {
  comedies = given.map(((kind, score)) => (kind, score, Genre.comedy))
  seated_by(comedies, Plan { seats, new_seats, per_genre: none })
}

test "kept seats go to the best well-read newcomers, wherever they rank" {
  given: [(Kind, Int)] = [(:veteran, 9), (:veteran, 8), (:thin, 7), (:newcomer, 6), (:newcomer, 5)]
  expect seated(given, 2, new_seats: 0) == "ab"
  expect seated(given, 2, new_seats: 1) == "ad"
  expect seated(given, 2, new_seats: 2) == "de"
  expect seated([(:newcomer, 9), (:veteran, 8), (:newcomer, 7)], 2, new_seats: 1) == "ab"
}

test "kept seats that nobody took are open, even to a small audience" {
  expect seated([(:thin, 9), (:veteran, 8), (:veteran, 7), (:newcomer, 0)], 3, 3) == "abd"
}

test "ties run over, and those for a kept seat take no open one" {
  expect seated([(:veteran, 9), (:veteran, 5), (:newcomer, 5), (:newcomer, 5)], 2, 1) == "acd"
  expect seated([(:veteran, 9), (:thin, 9), (:veteran, 8), (:newcomer, 5)], 2, 1) == "abd"
}

test "with too few series, the page is short" {
  expect seated([], 3, 1) == ""
  expect seated([(:veteran, 999), (:thin, 0)], Int.max_value(), Int.max_value()) == "ab"
}

test "a full genre's seat goes to the next best, or stays empty" {
  given: [(Kind, Int, Genre)] = [
    (:veteran, 9, :fantasy),
    (:veteran, 8, :fantasy),
    (:veteran, 7, :comedy),
    (:thin, 6, :comedy),
  ]
  expect seated_by(given, Plan { seats: 2, new_seats: 0, per_genre: 2 }) == "ab"
  expect seated_by(given, Plan { seats: 2, new_seats: 0, per_genre: 1 }) == "ac"
  expect seated_by(given, Plan { seats: 4, new_seats: 0, per_genre: 1 }) == "ac"
}

test "the limit splits no tie within a genre, and a tie doesn't get round it" {
  given: [(Kind, Int, Genre)] = [
    (:veteran, 9, :fantasy),
    (:veteran, 9, :fantasy),
    (:veteran, 7, :fantasy),
    (:veteran, 7, :comedy),
    (:veteran, 7, :horror),
  ]
  expect seated_by(given, Plan { seats: 3, new_seats: 0, per_genre: 1 }) == "abde"
}

test "each step has its own room, and a newcomer that's passed over competes again" {
  given: [(Kind, Int, Genre)] = [
    (:newcomer, 9, :fantasy),
    (:newcomer, 8, :fantasy),
    (:veteran, 7, :fantasy),
    (:veteran, 6, :comedy),
    (:newcomer, 5, :comedy),
  ]
  expect seated_by(given, Plan { seats: 4, new_seats: 2, per_genre: 1 }) == "abde"
}

test "the limit gives way where it would cost newcomers a kept seat" {
  given: [(Kind, Int, Genre)] = [
    (:veteran, 9, :fantasy),
    (:veteran, 8, :comedy),
    (:veteran, 7, :horror),
    (:newcomer, 6, :fantasy),
    (:newcomer, 5, :fantasy),
    (:newcomer, 4, :fantasy),
    (:newcomer, 4, :fantasy),
  ]
  expect seated_by(given, Plan { seats: 4, new_seats: 2, per_genre: 1 }) == "abde"
  expect seated_by(given, Plan { seats: 4, new_seats: 3, per_genre: 1 }) == "adefg"
}

test "the limit also gives way if too few newcomers qualify to fill the kept seats" {
  given: [(Kind, Int, Genre)] = [
    (:veteran, 9, :fantasy),
    (:newcomer, 6, :fantasy),
    (:newcomer, 5, :fantasy),
    (:thin, 4, :fantasy),
  ]
  expect seated_by(given, Plan { seats: 4, new_seats: 2, per_genre: 1 }) == "abc"
  expect seated_by(given, Plan { seats: 4, new_seats: 3, per_genre: 1 }) == "abc"
}

test "the limit holds if all who qualify are on the page, however few" {
  given: [(Kind, Int, Genre)] = [
    (:newcomer, 9, :fantasy),
    (:newcomer, 8, :fantasy),
    (:veteran, 7, :fantasy),
  ]
  expect seated_by(given, Plan { seats: 4, new_seats: 3, per_genre: 1 }) == "ab"
}

// This records a limit that README.md gives. It isn't an aim.
test "a newcomer that moves to a kept seat leaves its genre's open one to another" {
  given: [(Kind, Int, Genre)] = [
    (:newcomer, 9, :fantasy),
    (:newcomer, 8, :comedy),
    (:veteran, 7, :comedy),
    (:newcomer, 6, :horror),
  ]
  expect seated_by(given, Plan { seats: 3, new_seats: 1, per_genre: 1 }) == "abd"
  expect seated_by(given, Plan { seats: 3, new_seats: 2, per_genre: 1 }) == "abc"
}

test "the limit holds if the open seats make up the newcomers' number" {
  given: [(Kind, Int, Genre)] = [
    (:newcomer, 9, :fantasy),
    (:newcomer, 8, :fantasy),
    (:veteran, 7, :fantasy),
    (:veteran, 6, :comedy),
    (:veteran, 5, :horror),
  ]
  expect seated_by(given, Plan { seats: 4, new_seats: 2, per_genre: 1 }) == "abde"
}

// One of the two steps. It goes down the rivals, and seats each while there's room or it ties with
// the last one seated, unless it has seated enough better ones of that genre.
fn model_step(
  given: [(Kind, Int, Genre)],
  rivals: [Int],
  room: Int,
  per_genre: GenreLimit?,
) -> List<Int> {
  var taken = List<Int>()
  for at in rivals.sorted_by(rival => -given[rival].1) {
    (_, score, genre) = given[at]
    better = taken.count(other => given[other].2 == genre and given[other].1 > score)
    if per_genre is some(limit) and better >= limit { continue }
    if taken.size < room or (taken.last() is some(last) and given[last].1 == score) {
      taken.push(at)
    }
  }

  taken
}

fn model_page(given: [(Kind, Int, Genre)], kept: [Int], plan: Plan) -> List<Int> {
  remaining = List.filled_by(given.size, at => at).filter(at => not kept.has(at))
  room = plan.seats - plan.new_seats + max(plan.new_seats - kept.size, 0)
  kept + model_step(given, remaining, room, plan.per_genre)
}

fn model(given: [(Kind, Int, Genre)], plan: Plan) -> Text {
  qualified = List.filled_by(given.size, at => at).filter(at => given[at].0 is :newcomer)
  kept = model_step(given, qualified, plan.new_seats, plan.per_genre)
  var on_page = model_page(given, kept, plan)
  if on_page.count(at => qualified.has(at)) < plan.new_seats
      and not qualified.all(at => on_page.has(at)) {
    passed_over = qualified.filter(at => not kept.has(at))
    let_in = model_step(given, passed_over, plan.new_seats - kept.size, per_genre: none)
    on_page = model_page(given, kept + let_in, plan)
  }

  on_page.sorted().map(at => "{Char(u8(97 + at))}").join("")
}

// With so few scores, drawn series are often tied.
type Level = Int where 0 <= it <= 3
type Drawn = List<(Kind, Level, Genre)> where it.size <= 12

test "the seats go as in a plain model, however many there are" (drawn: Drawn) {
  set_time_limit(120s)
  given = drawn.map(((kind, level, genre)) => (kind, 333 * level, genre))
  limits: [GenreLimit?] = [none, 1, 2, 3]
  for seats in 1..=given.size + 1 {
    for new_seats in 0..=seats {
      for per_genre in limits {
        plan = Plan { seats, new_seats, per_genre }
        expect seated_by(given, plan) == model(given, plan)
      }
    }
  }
}
