// Shares out the front page's seats, first the kept ones and then the open ones.
import ./genres
import ./ranking { Place }

pub type Seats = Int where it >= 0

// A ranked series that hasn't stalled.
pub data Candidate { place: Place, is_newcomer: Bool }

pub spec fn beats(one: Candidate, other: Candidate) -> Bool {
  one.place.entry.score.cautious > other.place.entry.score.cautious
}

pub spec fn is_qualified(one: Candidate) -> Bool {
  one.is_newcomer and one.place.entry.readers >= 20
}

// It qualifies, and those who qualify and beat it don't fill the kept seats.
pub spec fn wins_kept(one: Candidate, all: [Candidate], new_seats: Int) -> Bool {
  is_qualified(one) and all.count(other => is_qualified(other) and beats(other, one)) < new_seats
}

// Those who beat it and have no kept seat don't fill the open seats and the untaken ones.
pub spec fn wins_open(one: Candidate, all: [Candidate], seats: Int, new_seats: Int) -> Bool {
  untaken = max(new_seats - all.count(other => is_qualified(other)), 0)
  all.count(other => not wins_kept(other, all, new_seats) and beats(other, one))
    < seats - new_seats + untaken
}

fn Candidate.score(self) -> Int { @place.entry.score.cautious }

// Readers is the most that any of episodes 1 to 9 has, so this asks whether one is well read.
fn Candidate.qualifies(self) -> Bool {
  @is_newcomer and @place.entry.readers >= genres.min_well_read
}

fn Candidate.has_kept_seat(self, for_kept: Int) -> Bool { @qualifies() and @score() >= for_kept }

// The lowest score that wins one of these seats. All who have it are seated, so ties can run over.
fn passing_score(rivals: [Candidate], seats: Seats) -> Int {
  claim every rival in rivals {
    (rival.score() >= result) == (rivals.count(other => beats(other, rival)) < seats)
  }

  claim rivals.count(rival => rival.score() >= result) >= min(seats, rivals.size)

  if seats == 0 { return Int.max_value() }
  if seats > rivals.size { return 0 }
  best_first = rivals.sorted_by(rival => -rival.score())
  best_first[seats - 1].score()
}

// Returns those who are seated, in the order in which they were given.
pub fn seat(candidates: [Candidate], seats: Seats, new_seats: Seats) -> List<Candidate> {
  require new_seats <= seats

  claim identical(result, candidates.filter(one => {
    wins_kept(one, candidates, new_seats) or wins_open(one, candidates, seats, new_seats)
  }))

  // Newcomers get all their kept seats if enough qualify, and no seat is empty while anyone waits.
  claim result.count(one => is_qualified(one))
    >= min(new_seats, candidates.count(one => is_qualified(one)))
  claim result.size >= min(seats, candidates.size)

  // Nobody is passed over for an equal or a worse series, except for a seat that they can't have.
  claim every one in candidates {
    every seated in result {
      beats(seated, one)
        or (wins_kept(seated, candidates, new_seats) and not is_qualified(one))
        or any other in result { identical(other, one) }
    }
  }

  qualified = candidates.filter(candidate => candidate.qualifies())
  for_kept = passing_score(qualified, new_seats)
  prove every one in candidates {
    one.has_kept_seat(for_kept) == wins_kept(one, candidates, new_seats)
  }

  remaining = candidates.filter(candidate => not candidate.has_kept_seat(for_kept))
  for_open = passing_score(remaining, seats - min(new_seats, qualified.size))
  prove every one in candidates {
    remaining.count(other => beats(other, one)) == candidates.count(
      other => not wins_kept(other, candidates, new_seats) and beats(other, one)
    )
  }

  prove every one in candidates {
    one.has_kept_seat(for_kept)
      or (one.score() >= for_open) == wins_open(one, candidates, seats, new_seats)
  }

  prove candidates.count(one => one.has_kept_seat(for_kept) or one.score() >= for_open)
    == qualified.count(one => one.score() >= for_kept)
      + remaining.count(one => one.score() >= for_open)
  prove remaining.size + qualified.count(one => one.score() >= for_kept) == candidates.size
  candidates.filter(candidate => candidate.has_kept_seat(for_kept) or candidate.score() >= for_open)
}
