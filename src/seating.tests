import ./ranking { Entry }
import ./scores { Score }

table Kind | is_newcomer: Bool | readers: Int {
  veteran  | false             | 5000
  newcomer | true              | 20
  thin     | true              | 19
}

// Names the candidates a, b, c and so on.
fn candidates_of(given: [(Kind, Int)]) -> List<Candidate> {
  List.filled_by(given.size, at => {
    (kind, cautious) = given[at]
    entry = Entry {
      series: "{Char(u8(97 + at))}",
      genre: "comedy",
      score: Score { cautious, expected: 0.5 },
      episodes: 1,
      readers: kind.readers,
    }

    Candidate { place: Place { rank: 1, is_tied: false, entry }, is_newcomer: kind.is_newcomer }
  })
}

fn seated(given: [(Kind, Int)], seats: Seats, new_seats: Seats) -> Text {
  seat(candidates_of(given), seats, new_seats).map(each => each.place.entry.series).join("")
}

test "kept seats go to the best well-read newcomers, wherever they rank" {
  given: [(Kind, Int)] = [(:veteran, 9), (:veteran, 8), (:thin, 7), (:newcomer, 6), (:newcomer, 5)]
  expect seated(given, 2, new_seats: 0) == "ab"
  expect seated(given, 2, new_seats: 1) == "ad"
  expect seated(given, 2, new_seats: 2) == "de"
  expect seated([(:newcomer, 9), (:veteran, 8), (:newcomer, 7)], 2, new_seats: 1) == "ab"
}

test "kept seats that nobody took are open, even to a small audience" {
  expect seated([(:thin, 9), (:veteran, 8), (:veteran, 7), (:newcomer, 0)], 3, 3) == "abd"
}

test "ties run over, and those for a kept seat take no open one" {
  expect seated([(:veteran, 9), (:veteran, 5), (:newcomer, 5), (:newcomer, 5)], 2, 1) == "acd"
  expect seated([(:veteran, 9), (:thin, 9), (:veteran, 8), (:newcomer, 5)], 2, 1) == "abd"
}

test "with too few series, the page is short" {
  expect seated([], 3, 1) == ""
  expect seated([(:veteran, 999), (:thin, 0)], Int.max_value(), Int.max_value()) == "ab"
}

// One of the ticket's two steps. It goes down the rivals, and seats each while there's room or it
// ties with the last one seated.
fn model_step(given: [(Kind, Int)], rivals: [Int], room: Int) -> List<Int> {
  var taken = List<Int>()
  for at in rivals.sorted_by(rival => -given[rival].1) {
    if taken.size < room or (taken.last() is some(last) and given[last].1 == given[at].1) {
      taken.push(at)
    }
  }

  taken
}

fn model(given: [(Kind, Int)], seats: Int, new_seats: Int) -> Text {
  everyone = List.filled_by(given.size, at => at)
  kept = model_step(given, everyone.filter(at => given[at].0 is :newcomer), new_seats)
  untaken = max(new_seats - kept.size, 0)
  open = model_step(given, everyone.filter(at => not kept.has(at)), seats - new_seats + untaken)
  (kept + open).sorted().map(at => "{Char(u8(97 + at))}").join("")
}

// With so few scores, drawn series are often tied.
type Level = Int where 0 <= it <= 3
type Drawn = List<(Kind, Level)> where it.size <= 12

test "the seats go as in a plain model, however many there are" (drawn: Drawn) {
  given = drawn.map(((kind, level)) => (kind, 333 * level))
  for seats in 1..=given.size + 1 {
    for new_seats in 0..=seats {
      expect seated(given, seats, new_seats) == model(given, seats, new_seats)
    }
  }
}
