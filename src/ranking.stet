// Puts scored series in order. Equal scores share a rank, and the ranks that they use up are
// skipped, as in 1, 2, 2, 4.
import ./scores { Score }

pub data Entry {
  series: Text,
  genre: Text,
  score: Score,
  episodes: Int,  // how many of the scored episodes have evidence
  readers: Int,   // the most settled readers that any of those has
}

pub data Place { rank: Int, is_tied: Bool, entry: Entry }

// The best come first, a rank is one more than the number of higher scores, and a place is tied
// exactly when another has its score.
pub spec fn is_ranked(places: [Place]) -> Bool {
  opaque
  every i in 1..places.size {
    places[i - 1].entry.score.cautious >= places[i].entry.score.cautious
  }
    and every place in places {
      score = place.entry.score.cautious
      place.rank == 1 + places.count(other => other.entry.score.cautious > score)
        and place.is_tied == (places.count(other => other.entry.score.cautious == score) > 1)
    }
}

// Finds an entry's place among entries that are in order, best first.
fn place_of(entry: Entry, in_order: [Entry]) -> Place {
  proved require every i in 0..in_order.size {
    every j in i..in_order.size { in_order[i].score.cautious >= in_order[j].score.cautious }
  }

  claim identical(result.entry, entry)
  claim result.rank == 1 + in_order.count(other => other.score.cautious > entry.score.cautious)
  claim result.is_tied
    == (in_order.count(other => other.score.cautious == entry.score.cautious) > 1)

  above = in_order.partition_point(other => other.score.cautious > entry.score.cautious)
  at_least = in_order.partition_point(other => other.score.cautious >= entry.score.cautious)

  // The equal scores all lie between the two positions.
  prove in_order[..above].count(other => other.score.cautious == entry.score.cautious) == 0
  Place { rank: above + 1, is_tied: at_least - above > 1, entry }
}

// Tied series are listed by name, which has no effect on their rank.
pub fn rank(entries: [Entry]) -> List<Place> {
  // Each entry gets one place, and the right one.
  claim is_permutation(result.map(place => place.entry), entries)
  claim is_ranked(result)

  // The permutation covers this, but the chart's proof needs it name by name.
  claim every name: Text {
    result.count(place => place.entry.series == name)
      == entries.count(entry => entry.series == name)
  }

  // No series is ranked behind one that it equals or beats. This states the harm without is_ranked,
  // so that it would catch a slip there.
  claim every a in result {
    every b in result {
      (a.rank <= b.rank) == (a.entry.score.cautious >= b.entry.score.cautious)
    }
  }

  in_order = entries.sorted_by(entry => (-entry.score.cautious, entry.series[..]))
  places = in_order.map(entry => place_of(entry, in_order))

  // Counting scores among the places is the same as counting them among the entries. Saying so
  // keeps the proof quick and steady.
  prove every place in places {
    score = place.entry.score.cautious
    places.count(other => other.entry.score.cautious > score)
        == in_order.count(other => other.score.cautious > score)
      and places.count(other => other.entry.score.cautious == score)
        == in_order.count(other => other.score.cautious == score)
  }

  places
}
