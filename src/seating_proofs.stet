// The longer steps of the seating's proof. None of this is built into the program.
part of seating

// Once the limit gives way, the kept seats are those won within it, and those that the best of the
// losers take.
proof fn best_losers_win(
  held: KeptBar,
  lowest: Int,
  losers: [Candidate],
  candidates: [Candidate],
  plan: Plan,
) {
  spec taken = candidates.count(one => one.has_kept_seat(held))
  spec untaken = max(plan.new_seats - taken, 0)
  spec bar = KeptBar { ..held, despite_limit: lowest }

  require not has_given_way(held), is_kept_bar(held, candidates, plan)
  require identical(
    losers,
    candidates.filter(one => one.qualifies() and not one.has_kept_seat(held)),
  )
  require every one in losers {
    (one.score() >= lowest) == (losers.count(other => beats(other, one)) < untaken)
  }

  require losers.count(one => one.score() >= lowest) >= min(untaken, losers.size)

  claim is_kept_bar(bar, candidates, plan)

  qualified = candidates.filter(one => is_qualified(one))
  prove taken + losers.size == qualified.size
  prove every one in qualified {
    wins(one, qualified, plan.new_seats, plan.per_genre) == one.has_kept_seat(held)
  }

  prove every one in qualified {
    qualified.count(
      other => wins(other, qualified, plan.new_seats, plan.per_genre) or beats(other, one)
    ) == taken + losers.count(other => beats(other, one))
  }

  prove every one in qualified {
    one.has_kept_seat(held)
      or (one.score() >= lowest)
        == (taken + losers.count(other => beats(other, one)) < plan.new_seats)
  }

  prove candidates.count(one => one.has_kept_seat(bar))
    == taken + losers.count(one => one.score() >= lowest)
  prove every one in qualified {
    if is_genre_full(one, candidates.filter(other => other.has_kept_seat(held)), plan.per_genre) {
      is_genre_full(one, candidates.filter(other => other.has_kept_seat(bar)), plan.per_genre)
    }
  }
}
