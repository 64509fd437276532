// Makes the whole chart from the counts.
import ./counts { Series }
import ./drops { Drop }
import ./genres { Pattern, Standards }
import ./goals { Goal, has_evidence }
import ./handfuls
import ./ranking { Entry, Place }
import ./scores { Score }
import ./waiting { Cutoff, Evidence }

// A series that has no evidence to be ranked on yet.
pub data Unranked { series: Text, genre: Text }

pub data Chart {
  cutoff: Cutoff,
  goal: Goal,
  places: List<Place>,
  unranked: List<Unranked>,
  drops: List<Drop>,
  patterns: Map<Text, Standards>,
}

// Some reader's wait has ended on one of the episodes before the tenth.
spec fn is_eligible(series: Series, cutoff: Cutoff) -> Bool {
  any number, episode in series.episodes {
    number < 10 and waiting.has_settled_reader(episode, cutoff)
  }
}

fn evidence_of(name: Str, series: Series, cutoff: Cutoff) -> Evidence {
  claim result.name == name
  claim waiting.is_evidence_of(result, series, cutoff)
  claim has_evidence(result) == is_eligible(series, cutoff)

  waiting.evidence(name, series, cutoff)
}

// These are the genre and the tallies of the series that has this name.
spec fn is_from(found: Evidence, catalog: Map<Text, Series>, cutoff: Cutoff) -> Bool {
  catalog.get(found.name) is some(series) and waiting.is_evidence_of(found, series, cutoff)
}

// The list has each of the catalog's series once, with its own tallies, and nothing else.
spec fn is_gathered(all_series: [Evidence], catalog: Map<Text, Series>, cutoff: Cutoff) -> Bool {
  every name, _ in catalog { all_series.count(found => found.name == name) == 1 }
    and every found in all_series { is_from(found, catalog, cutoff) }
}

// Tallies every series, and puts them in order of name.
fn gather(catalog: Map<Text, Series>, cutoff: Cutoff) -> List<Evidence> {
  claim result.size == catalog.size
  claim is_gathered(result, catalog, cutoff)
  claim every name, series in catalog {
    result.count(found => found.name == name and has_evidence(found))
      == Int(is_eligible(series, cutoff))
  }

  claim every name, series in catalog {
    result.count(found => found.name == name and not has_evidence(found))
      == Int(not is_eligible(series, cutoff))
  }

  var all_series = List<Evidence>()
  for name, series in catalog { all_series.push(evidence_of(name, series, cutoff)) }
  all_series.sorted_by(series => series.name[..])
}

// The entry has this series' name and genre, and its Episodes and Readers leave out the waiting.
spec fn describes(entry: Entry, series: Evidence) -> Bool {
  opaque
  entry.series == series.name
    and entry.genre == series.genre
    and entry.episodes
      == series.episodes.count(e => e.number < 10 and e.tally.continued + e.tally.lost > 0)
    and any e in series.episodes {
      e.number < 10 and e.tally.continued + e.tally.lost == entry.readers
    }
    and every e in series.episodes {
      if e.number < 10 { e.tally.continued + e.tally.lost <= entry.readers }
    }
}

// Readers is 20 or more exactly if one of episodes 1 to 9 is well read, which is what a kept seat
// on the front page goes by. `build` claims both conditions of each place on the chart.
pub proof fn readers_tell_well_read(entry: Entry, found: Evidence, series: Series, cutoff: Cutoff) {
  require describes(entry, found), waiting.is_evidence_of(found, series, cutoff)

  claim (entry.readers >= 20) == any number, episode in series.episodes {
    number < 10 and waiting.settled_readers(episode, cutoff) >= 20
  }

  prove every number, episode in series.episodes {
    any e in found.episodes {
      e.number == number and waiting.is_tally_of(e.tally, episode, cutoff)
    }
  }
}

// The score is what the series' own episodes were given, under this pattern and for this goal. If
// it has only five readers, it's the lower of that and what no evidence was given.
spec fn is_score_of(score: Score, series: Evidence, typical: Pattern, goal: Goal) -> Bool {
  any scores.score(episodes, pattern, asked) returned own {
    episodes == series.episodes
      and identical(pattern, typical)
      and asked == goal
      and identical(score.expected, own.expected)
      and if handfuls.has_only_five(series) {
        any ceiling: Int {
          handfuls.is_ceiling(ceiling, typical, goal)
            and score.cautious == min(own.cautious, ceiling)
        }
      } else {
        score.cautious == own.cautious
      }
  }
}

fn entry_of(series: Evidence, score: Score) -> Entry {
  claim describes(result, series)
  claim identical(result.score, score)

  measured = series.episodes.filter(goals.is_measured)
  Entry {
    series: series.name,
    genre: series.genre,
    score,
    episodes: measured.size,
    readers: measured.map(episode => episode.tally.settled()).max()
      else panic("only a series with evidence is scored"),
  }
}

// Scores the series that have evidence, and sets the others aside.
fn score_all(
  all_series: [Evidence],
  patterns: Map<Text, Standards>,
  goal: Goal,
) -> (List<Entry>, List<Unranked>) {
  claim result.0.size + result.1.size == all_series.size
  claim every name: Text {
    result.0.count(entry => entry.series == name)
      == all_series.count(found => found.name == name and has_evidence(found))
  }

  claim every name: Text {
    result.1.count(other => other.series == name)
      == all_series.count(found => found.name == name and not has_evidence(found))
  }

  claim every entry in result.0 {
    any series in all_series {
      describes(entry, series)
        and patterns.get(series.genre) is some(standards)
        and is_score_of(entry.score, series, standards.for_scores, goal)
    }
  }

  ceilings = handfuls.ceilings(all_series, patterns, goal)
  var entries = List<Entry>(), unranked = List<Unranked>()
  for series in all_series {
    if has_evidence(series) {
      own = scores.score(series.episodes, patterns[series.genre].for_scores, goal)
      entries.push(entry_of(series, handfuls.held_down(own, series, ceilings)))
    } else {
      unranked.push(Unranked { series: series.name, genre: series.genre })
    }
  }

  (entries, unranked)
}

fn find_all_drops(all_series: [Evidence], patterns: Map<Text, Standards>) -> List<Drop> {
  claim every drop in result {
    any series in all_series { drops.is_drop_of(drop, series) }
  }

  // Every series is looked at, ranked or not, and nothing that's found is left out.
  claim every series in all_series {
    any drops.find(given, _) returned own {
      given == series and every drop in own {
        any kept in result { identical(kept, drop) }
      }
    }
  }

  var found = List<Drop>()
  for series in all_series {
    found.append(drops.find(series, patterns[series.genre].for_drops))
  }

  found
}

pub fn build(catalog: Map<Text, Series>, cutoff: Cutoff) -> Chart {
  // Each series is in exactly one of the two lists, and is ranked if it's eligible.
  claim every name, series in catalog {
    result.places.count(place => place.entry.series == name) == Int(is_eligible(series, cutoff))
  }

  claim every name, series in catalog {
    result.unranked.count(other => other.series == name) == Int(not is_eligible(series, cutoff))
  }

  claim result.places.size + result.unranked.size == catalog.size

  claim result.cutoff == cutoff
  claim ranking.is_ranked(result.places)

  // No series is ranked behind one that it equals or beats.
  claim every a in result.places {
    every b in result.places {
      (a.rank <= b.rank) == (a.entry.score.cautious >= b.entry.score.cautious)
    }
  }

  // The patterns are learned from every series' tallies, which count nobody waiting as lost.
  claim any genres.learn(given) returned learned {
    is_gathered(given, catalog, cutoff) and identical(result.patterns, learned)
  }

  // So is the goal, which waiting readers therefore don't move.
  claim any goals.goal_of(given) returned goal {
    is_gathered(given, catalog, cutoff) and result.goal == goal
  }

  // Each series is scored from its own tallies and its own genre's pattern, for the chart's goal.
  claim every place in result.places {
    any series: Evidence {
      is_from(series, catalog, cutoff)
        and describes(place.entry, series)
        and result.patterns.get(series.genre) is some(standards)
        and is_score_of(place.entry.score, series, standards.for_scores, result.goal)
    }
  }

  // A drop counts only readers whose wait has ended, and at least ten of those left.
  claim every drop in result.drops {
    catalog.get(drop.series) is some(series)
      and series.episodes.get(drop.episode) is some(episode)
      and drop.readers == waiting.settled_readers(episode, cutoff)
      and drop.lost == waiting.lost_readers(episode, cutoff)
      and 10 <= drop.lost <= drop.readers
  }

  claim any find_all_drops(given, _) returned found {
    is_gathered(given, catalog, cutoff) and identical(result.drops, found)
  }

  // Each series is judged by the pattern that was chosen for its own genre's drops.
  claim before drops.find(given, typical) {
    is_from(given, catalog, cutoff)
      and last genres.learn returned learned
      and learned.get(given.genre) is some(standards)
      and identical(typical, standards.for_drops)
  }

  all_series = gather(catalog, cutoff)
  patterns = genres.learn(all_series)
  goal = goals.goal_of(all_series)
  (entries, unranked) = score_all(all_series, patterns, goal)
  Chart {
    cutoff,
    goal,
    places: ranking.rank(entries),
    unranked,
    drops: find_all_drops(all_series, patterns),
    patterns,
  }
}
