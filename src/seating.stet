// Shares out the front page's seats, first the kept ones and then the open ones.
import ./genres
import ./ranking { Place }

pub type Seats = Int where it >= 0

// A ranked series that hasn't stalled.
pub data Candidate { place: Place, is_newcomer: Bool }

fn Candidate.score(self) -> Int { @place.entry.score.cautious }

// Readers is the most that any of episodes 1 to 9 has, so this asks whether one is well read.
fn Candidate.qualifies(self) -> Bool {
  @is_newcomer and @place.entry.readers >= genres.min_well_read
}

// The lowest score that wins one of these seats. All who have it are seated, so ties can run over.
fn passing_score(rivals: [Candidate], seats: Seats) -> Int {
  if seats == 0 { return Int.max_value() }
  if seats > rivals.size { return 0 }
  best_first = rivals.sorted_by(rival => -rival.score())
  best_first[seats - 1].score()
}

// Returns those who are seated, in the order in which they were given.
pub fn seat(candidates: [Candidate], seats: Seats, new_seats: Seats) -> List<Candidate> {
  require new_seats <= seats

  qualified = candidates.filter(candidate => candidate.qualifies())
  for_kept = passing_score(qualified, new_seats)
  remaining = candidates.filter(candidate => not candidate.has_kept_seat(for_kept))
  for_open = passing_score(remaining, seats - min(new_seats, qualified.size))
  candidates.filter(candidate => candidate.has_kept_seat(for_kept) or candidate.score() >= for_open)
}

fn Candidate.has_kept_seat(self, for_kept: Int) -> Bool { @qualifies() and @score() >= for_kept }
