// Shares out the front page's seats, first the kept ones and then the open ones.
part seating_proofs

import ./genres
import ./ranking { Place }

pub type Seats = Int where it >= 0

// How many seats a genre may have in each step.
pub type GenreLimit = Int where it >= 1

pub data Plan { seats: Seats, new_seats: Seats, per_genre: GenreLimit? } where new_seats <= seats

// A ranked series that hasn't stalled.
pub data Candidate { place: Place, is_newcomer: Bool }

pub spec fn beats(one: Candidate, other: Candidate) -> Bool {
  one.place.entry.score.cautious > other.place.entry.score.cautious
}

pub spec fn is_qualified(one: Candidate) -> Bool {
  one.is_newcomer and one.place.entry.readers >= 20
}

// There's a limit, and at least that many of the others have its genre and beat it.
pub spec fn is_genre_full(one: Candidate, others: [Candidate], per_genre: GenreLimit?) -> Bool {
  per_genre is some(limit)
    and limit <= others.count(
      other => other.place.entry.genre == one.place.entry.genre and beats(other, one)
    )
}

// One step of seating. Its genre has room, and those who have room and beat it don't fill the
// seats.
pub spec fn wins(one: Candidate, rivals: [Candidate], seats: Int, per_genre: GenreLimit?) -> Bool {
  with_room = rivals.filter(other => not is_genre_full(other, rivals, per_genre))
  not is_genre_full(one, rivals, per_genre) and with_room.count(other => beats(other, one)) < seats
}

// It wins among those who qualify. Or the limit gives way, and the winners and those who beat it
// don't fill the kept seats.
pub spec fn wins_kept(one: Candidate, all: [Candidate], plan: Plan, gives_way: Bool) -> Bool {
  qualified = all.filter(other => is_qualified(other))
  ahead = qualified.count(other => {
    wins(other, qualified, plan.new_seats, plan.per_genre) or beats(other, one)
  })

  is_qualified(one)
    and (wins(one, qualified, plan.new_seats, plan.per_genre)
      or (gives_way and ahead < plan.new_seats))
}

// Among those with no kept seat, it wins one of the open seats or the untaken ones.
pub spec fn wins_open(one: Candidate, all: [Candidate], plan: Plan, gives_way: Bool) -> Bool {
  untaken = max(plan.new_seats - all.count(other => wins_kept(other, all, plan, gives_way)), 0)
  remaining = all.filter(other => not wins_kept(other, all, plan, gives_way))
  wins(one, remaining, plan.seats - plan.new_seats + untaken, plan.per_genre)
}

pub spec fn winners(all: [Candidate], plan: Plan, gives_way: Bool) -> [Candidate] {
  all.filter(one => wins_kept(one, all, plan, gives_way) or wins_open(one, all, plan, gives_way))
}

// The limit would leave fewer qualified newcomers on the page than kept seats, and one of them off.
pub spec fn must_give_way(all: [Candidate], plan: Plan) -> Bool {
  on_page = winners(all, plan, gives_way: false).count(one => is_qualified(one))
  on_page < plan.new_seats and on_page < all.count(one => is_qualified(one))
}

fn Candidate.score(self) -> Int { @place.entry.score.cautious }

// Readers is the most that any of episodes 1 to 9 has, so this asks whether one is well read.
fn Candidate.qualifies(self) -> Bool {
  @is_newcomer and @place.entry.readers >= genres.min_well_read
}

// The scores that win a seat in one step. With no limit, no genre has one of its own.
data Bar { overall: Int, by_genre: Map<Text, Int> }

fn Candidate.has_room(self, by_genre: Map<Text, Int>) -> Bool {
  by_genre.get(@place.entry.genre) is not some(lowest) or @score() >= lowest
}

fn Candidate.clears(self, bar: Bar) -> Bool { @has_room(bar.by_genre) and @score() >= bar.overall }

// The lowest score that wins one of these seats. All who have it are seated, so ties can run over.
fn passing_score(rivals: [Candidate], seats: Seats) -> Int {
  claim every rival in rivals {
    (rival.score() >= result) == (rivals.count(other => beats(other, rival)) < seats)
  }

  claim rivals.count(rival => rival.score() >= result) >= min(seats, rivals.size)

  // With no seats, no score is enough. With more seats than rivals, any score is.
  if seats == 0 { return Int.max_value() }
  if seats > rivals.size { return 0 }
  best_first = rivals.sorted_by(rival => -rival.score())
  best_first[seats - 1].score()
}

// The genre is full for just those below this score, and is filled by those who aren't.
spec fn is_genre_score(lowest: Int, genre: Text, rivals: [Candidate], limit: Int) -> Bool {
  every rival in rivals {
    if rival.place.entry.genre == genre {
      (rival.score() >= lowest)
          == (rivals.count(other => other.place.entry.genre == genre and beats(other, rival))
            < limit)
        and (rival.score() >= lowest
          or rivals.count(other => other.place.entry.genre == genre and other.score() >= lowest)
            >= limit)
    }
  }
}

// The lowest score at which each genre still has room.
fn genre_scores(rivals: [Candidate], per_genre: GenreLimit?) -> Map<Text, Int> {
  claim every rival in rivals {
    rival.has_room(result) != is_genre_full(rival, rivals, per_genre)
  }

  claim every rival in rivals {
    rival.has_room(result)
      or is_genre_full(rival, rivals.filter(other => other.has_room(result)), per_genre)
  }

  var scores = Map<Text, Int>()
  limit = per_genre else return scores
  groups = rivals.group_by(rival => rival.place.entry.genre)
  for genre, group in groups {
    invariant every name, lowest in scores { is_genre_score(lowest, name, rivals, limit) }

    prove identical(group, rivals.filter(rival => rival.place.entry.genre == genre))
    lowest = passing_score(group, limit)
    prove every rival in rivals {
      group.count(other => beats(other, rival))
        == rivals.count(other => other.place.entry.genre == genre and beats(other, rival))
    }

    prove is_genre_score(lowest, genre, rivals, limit)
    scores[genre] = lowest
  }

  prove every rival in rivals {
    scores.get(rival.place.entry.genre) is some(lowest)
      and is_genre_score(lowest, rival.place.entry.genre, rivals, limit)
  }

  scores
}

// A step seats a genre's best first, so it's known beforehand who would be passed over.
fn bar_for(rivals: [Candidate], seats: Seats, per_genre: GenreLimit?) -> Bar {
  claim every rival in rivals {
    rival.clears(result) == wins(rival, rivals, seats, per_genre)
  }

  // Whoever loses has a full genre, or is behind all who fill the seats.
  claim every rival in rivals {
    seated = rivals.filter(other => other.clears(result))
    rival.clears(result)
      or is_genre_full(rival, seated, per_genre)
      or (seated.size >= seats and every other in seated { beats(other, rival) })
  }

  by_genre = genre_scores(rivals, per_genre)
  with_room = rivals.filter(rival => rival.has_room(by_genre))
  Bar { overall: passing_score(with_room, seats), by_genre }
}

// The scores that win a kept seat. There's one in spite of the limit only once that has given way.
data KeptBar { within_limit: Bar, despite_limit: Int? = none }

fn Candidate.has_kept_seat(self, bar: KeptBar) -> Bool {
  @qualifies()
    and (@clears(bar.within_limit) or (bar.despite_limit is some(lowest) and @score() >= lowest))
}

spec fn has_given_way(bar: KeptBar) -> Bool { bar.despite_limit is not none }

// The bar picks out just those who win a kept seat.
spec fn is_kept_bar(bar: KeptBar, candidates: [Candidate], plan: Plan) -> Bool {
  kept = candidates.filter(one => one.has_kept_seat(bar))
  every one in candidates {
    one.has_kept_seat(bar) == wins_kept(one, candidates, plan, has_given_way(bar))
  }
    // Only a limit that holds can cost the newcomers any of their seats.
    and if has_given_way(bar) or plan.per_genre is none {
      kept.size >= min(plan.new_seats, candidates.count(one => is_qualified(one)))
    }
    // Whoever qualifies and loses has a full genre, or is behind all who win.
    and every one in candidates {
      not is_qualified(one)
        or one.has_kept_seat(bar)
        or is_genre_full(one, kept, plan.per_genre)
        or every other in kept { beats(other, one) }
    }
}

// The first step, which gives out the kept seats within the genre limit.
fn kept_bar(candidates: [Candidate], plan: Plan) -> KeptBar {
  claim not has_given_way(result) and is_kept_bar(result, candidates, plan)

  qualified = candidates.filter(one => one.qualifies())
  within_limit = bar_for(qualified, plan.new_seats, plan.per_genre)
  spec bar = KeptBar { within_limit }

  // Those with a kept seat are the qualified who clear the bar.
  prove identical(qualified, candidates.filter(one => is_qualified(one)))
  spec taken = qualified.count(one => one.clears(within_limit))
  prove candidates.count(one => one.has_kept_seat(bar)) == taken
  prove if plan.per_genre is none { taken >= min(plan.new_seats, qualified.size) }
  prove every one in qualified {
    if is_genre_full(one, qualified.filter(other => other.clears(within_limit)), plan.per_genre) {
      is_genre_full(one, candidates.filter(other => other.has_kept_seat(bar)), plan.per_genre)
    }
  }

  KeptBar { within_limit }
}

// Gives the kept seats that are left to the best of those that the limit passed over.
fn give_way(held: KeptBar, candidates: [Candidate], plan: Plan) -> KeptBar {
  proved require not has_given_way(held) and is_kept_bar(held, candidates, plan)

  claim has_given_way(result) and is_kept_bar(result, candidates, plan)

  losers = candidates.filter(one => one.qualifies() and not one.has_kept_seat(held))
  untaken = max(plan.new_seats - candidates.count(one => one.has_kept_seat(held)), 0)
  lowest = passing_score(losers, untaken)
  proof best_losers_win(held, lowest, losers, candidates, plan)
  KeptBar { ..held, despite_limit: lowest }
}

// The second step, which adds the winners of the open seats to those of the kept ones.
fn fill_page(candidates: [Candidate], plan: Plan, for_kept: KeptBar) -> List<Candidate> {
  proved require is_kept_bar(for_kept, candidates, plan)

  claim identical(result, winners(candidates, plan, has_given_way(for_kept)))
  claim if has_given_way(for_kept) or plan.per_genre is none {
    result.count(one => is_qualified(one))
      >= min(plan.new_seats, candidates.count(one => is_qualified(one)))
  }

  claim if plan.per_genre is none { result.size >= min(plan.seats, candidates.size) }
  claim every one in candidates {
    any other in result { identical(other, one) }
      or is_genre_full(one, result, plan.per_genre)
      or (result.size >= plan.seats and every other in result {
        beats(other, one)
          or (wins_kept(other, candidates, plan, has_given_way(for_kept)) and not is_qualified(one))
      })
  }

  remaining = candidates.filter(one => not one.has_kept_seat(for_kept))
  taken = min(plan.new_seats, candidates.size - remaining.size)
  for_open = bar_for(remaining, plan.seats - taken, plan.per_genre)
  seated = candidates.filter(one => one.has_kept_seat(for_kept) or one.clears(for_open))

  // The page is the two steps' winners, so a genre that's full in either is full on the page.
  spec gives_way = has_given_way(for_kept)
  spec kept = candidates.filter(one => one.has_kept_seat(for_kept))
  spec open = remaining.filter(one => one.clears(for_open))
  prove kept.size + remaining.size == candidates.size
  prove open.size
    == candidates.count(one => not one.has_kept_seat(for_kept) and one.clears(for_open))
  prove seated.size == kept.size + open.size

  prove identical(
    remaining,
    candidates.filter(one => not wins_kept(one, candidates, plan, gives_way)),
  )
  prove kept.size == candidates.count(one => wins_kept(one, candidates, plan, gives_way))

  prove seated.count(one => is_qualified(one)) >= kept.size
  prove if plan.per_genre is none { open.size >= min(plan.seats - taken, remaining.size) }
  prove every one in candidates {
    if is_genre_full(one, kept, plan.per_genre) { is_genre_full(one, seated, plan.per_genre) }
  }

  prove every one in candidates {
    if is_genre_full(one, open, plan.per_genre) { is_genre_full(one, seated, plan.per_genre) }
  }

  seated
}

// Returns those who are seated, in the order in which they were given.
pub fn seat(candidates: [Candidate], plan: Plan) -> List<Candidate> {
  claim identical(result, winners(candidates, plan, must_give_way(candidates, plan)))
  claim if plan.per_genre is none { not must_give_way(candidates, plan) }

  // The page has as many qualified newcomers as kept seats, or all of them, whatever the limit.
  claim result.count(one => is_qualified(one))
    >= min(plan.new_seats, candidates.count(one => is_qualified(one)))

  // No seat is empty while anyone waits whose genre has room.
  claim result.size >= plan.seats or every one in candidates {
    is_genre_full(one, result, plan.per_genre) or any other in result { identical(other, one) }
  }

  claim if plan.per_genre is none { result.size >= min(plan.seats, candidates.size) }

  // Nobody is left off for an equal or a worse series, except for a seat that they can't have, or
  // because the page has enough better ones of their genre.
  claim every one in candidates {
    every seated in result {
      beats(seated, one)
        or (wins_kept(seated, candidates, plan, must_give_way(candidates, plan))
          and not is_qualified(one))
        or is_genre_full(one, result, plan.per_genre)
        or any other in result { identical(other, one) }
    }
  }

  held = kept_bar(candidates, plan)
  seated = fill_page(candidates, plan, held)
  owed = min(plan.new_seats, candidates.count(one => one.qualifies()))
  if seated.count(one => one.qualifies()) >= owed { return seated }

  // The genre limit has cost newcomers a seat that was kept for them.
  fill_page(candidates, plan, give_way(held, candidates, plan))
}
