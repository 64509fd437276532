// Learns each genre's typical retention, from the first episode on.
import ./beta { Beta }
import ./counts { EpisodeNumber }
import ./fit
import ./outliers
import ./waiting { Evidence, Tally }

// A group of episodes that share a pattern. Retention changes fastest at the start, where there's
// also the most evidence, so the later groups are larger.
pub table Group | episodes: Str {
  first         | "1"
  second        | "2"
  third         | "3"
  early         | "4-5"
  middle        | "6-9"
  late          | "10-19"
  ongoing       | "20+"
}

pub table group_of(number: EpisodeNumber) -> Group {
  1       => :first
  2       => :second
  3       => :third
  4..=5   => :early
  6..=9   => :middle
  10..=19 => :late
  else    => :ongoing
}

// The share of readers who typically continue, for each of the groups in order.
pub data Pattern { groups: List<Beta> } where groups.size == Group.all.size

pub fn Pattern.at_group(self, group: Group) -> Beta { @groups[Int(group)] }

pub fn Pattern.at_episode(self, number: EpisodeNumber) -> Beta { @at_group(group_of(number)) }

// What one genre's series are held to. The chart's table of patterns shows those for scores.
pub data Standards { for_scores: Pattern, for_drops: Pattern }

// With fewer series than this, a genre's pattern would mostly be each one's own counts, and a lucky
// series would be pulled toward its own luck.
const min_series_for_genre = 3

// A drop helps to shape the pattern that it's judged by. With fewer series than this, two drops
// could make leaving look typical of their genre, and hide each other.
const min_series_for_drops = 6

// An episode is well read once the wait has ended for this many of its readers. Thinner ones are
// kept out of the patterns, or a few series read by friends would set their own standard.
pub const min_well_read = 20

// However alike the series are in one group, that says little about where the next one lies. So it
// pulls on the next one's typical share with the weight of at most this many readers.
const max_pull_of_previous = 10.0

spec fn is_well_read(tally: Tally) -> Bool { tally.continued + tally.lost >= 20 }

spec fn has_well_read(series: Evidence, group: Group) -> Bool {
  any episode in series.episodes {
    group_of(episode.number) == group and is_well_read(episode.tally)
  }
}

spec fn has_every_well_read(tallies: [Tally], all_series: [Evidence], group: Group) -> Bool {
  has_every_episode(tallies, all_series, group, min_settled: 20)
}

// The tallies with this many settled readers are those of the group's episodes, once for each.
spec fn has_every_episode(
  tallies: [Tally],
  all_series: [Evidence],
  group: Group,
  min_settled: Int,
) -> Bool {
  every tally: Tally {
    if tally.continued + tally.lost >= min_settled {
      tallies.count(other => other == tally) == all_series.sum(series => {
        series.episodes.count(
          episode => group_of(episode.number) == group and episode.tally == tally
        )
      })
    }
  }
}

// Some of one group's episodes, and how many series they come from.
data Pool { tallies: List<Tally> = [], series: Int = 0 }

fn pool_of(all_series: [Evidence], group: Group, min_settled: Int) -> Pool {
  claim result.tallies.all(tally => tally.continued + tally.lost >= min_settled)
  claim has_every_episode(result.tallies, all_series, group, min_settled)
  claim if min_settled == min_well_read {
    result.series == all_series.count(series => has_well_read(series, group))
  }

  var pool = Pool {}
  for series in all_series {
    size_before = pool.tallies.size
    for episode in series.episodes {
      if group_of(episode.number) == group and episode.tally.settled() >= min_settled {
        pool.tallies.push(episode.tally)
      }
    }

    if pool.tallies.size > size_before { pool.series += 1 }
  }

  pool
}

fn learn_platform_group(all_series: [Evidence], group: Group, previous: Beta) -> Beta {
  // A handful of readers has no say in a group that has a well-read episode. The rule below covers
  // this, but it's the harm, which has to be ruled out however outliers come to be handled.
  claim before fit.pattern(tallies, _) {
    if all_series.any(series => has_well_read(series, group)) { tallies.all(is_well_read) }
  }

  // Every well-read episode does have a say, unless it's left out as an outlier.
  claim any fit.pattern(_, _) returned fitted { identical(result, fitted) }
  claim before fit.pattern(tallies, _) {
    if all_series.any(series => has_well_read(series, group)) {
      any outliers.leave_out(given) returned rest {
        tallies == rest
          and given.all(is_well_read)
          and has_every_well_read(given, all_series, group)
      }
    }
  }

  // Where there's none, every episode with a settled reader has one.
  claim before fit.pattern(tallies, _) {
    all_series.any(series => has_well_read(series, group))
      or has_every_episode(tallies, all_series, group, min_settled: 1)
  }

  claim before fit.pattern(_, broader) { identical(broader, previous) }

  well_read = pool_of(all_series, group, min_well_read)
  tallies = if well_read.series > 0 {
    outliers.leave_out(well_read.tallies)
  } else {
    pool_of(all_series, group, min_settled: 1).tallies
  }

  fit.pattern(tallies, previous, max_pull_of_previous)
}

// Each group starts from the one before it, and keeps that one's pattern if no series has got this
// far. The first starts from thinking every share equally likely.
fn learn_platform(all_series: [Evidence]) -> Pattern {
  claim every group: Group {
    any learn_platform_group(given, asked, previous) returned learned {
      given == all_series
        and asked == group
        and identical(result.at_group(group), learned)
        and (group is :first or identical(previous, result.groups[Int(group) - 1]))
    }
  }

  var groups = List<Beta>(), latest = Beta { kept: 1.0, lost: 1.0 }
  for group in Group.all {
    latest = learn_platform_group(all_series, group, latest)
    groups.push(latest)
  }

  Pattern { groups }
}

fn learn_genre_group(members: [Evidence], group: Group, platform: Beta) -> Beta {
  // A handful of readers can't give a genre a pattern of its own.
  claim if members.count(series => has_well_read(series, group)) < 3 { identical(result, platform) }

  // Nor has it a say in one. As for the platform, this states the harm apart from the rule below.
  claim before fit.pattern(tallies, _) { tallies.all(is_well_read) }

  // Three series with well-read episodes do give it one, even if those are outliers. It's fitted
  // to all of them that aren't.
  claim if members.count(series => has_well_read(series, group)) >= 3 {
    any fit.pattern(_, _) returned fitted { identical(result, fitted) }
  }

  claim before fit.pattern(tallies, _) {
    any outliers.leave_out(given) returned rest {
      tallies == rest and given.all(is_well_read) and has_every_well_read(given, members, group)
    }
  }

  claim before fit.pattern(_, broader) { identical(broader, platform) }

  pool = pool_of(members, group, min_well_read)
  if pool.series < min_series_for_genre { return platform }
  fit.pattern(outliers.leave_out(pool.tallies), platform)
}

fn learn_genre(members: [Evidence], platform: Pattern) -> Pattern {
  // Each group is learned from these series, and from the platform's pattern for that same group.
  claim every group: Group {
    any learn_genre_group(given, asked, broader) returned learned {
      given == members
        and asked == group
        and identical(broader, platform.at_group(group))
        and identical(result.at_group(group), learned)
    }
  }

  groups = Group.all.map(group => learn_genre_group(members, group, platform.at_group(group)))
  Pattern { groups }
}

fn pattern_for_drops(members: [Evidence], own: Pattern, platform: Pattern) -> Pattern {
  // A genre sets the standard for its own drops only where six of its series are well read.
  claim every group: Group {
    if members.count(series => has_well_read(series, group)) >= 6 {
      identical(result.at_group(group), own.at_group(group))
    } else {
      identical(result.at_group(group), platform.at_group(group))
    }
  }

  groups = Group.all.map(group => {
    is_small = pool_of(members, group, min_well_read).series < min_series_for_drops
    if is_small { platform.at_group(group) } else { own.at_group(group) }
  })

  Pattern { groups }
}

// Returns the patterns of every genre that these series have.
pub fn learn(all_series: [Evidence]) -> Map<Text, Standards> {
  claim every genre: Text {
    result.has(genre) == all_series.any(series => series.genre == genre)
  }

  // The platform's pattern is learned from every series, and a genre's from just its own.
  claim before learn_genre(_, broader) {
    any learn_platform(given) returned learned {
      given == all_series and identical(broader, learned)
    }
  }

  claim every genre, standards in result {
    any learn_genre(given, _) returned learned {
      given == all_series.filter(series => series.genre == genre)
        and identical(standards.for_scores, learned)
    }
  }

  // The pattern for a genre's drops is chosen from those two, by counting just its own series.
  claim before pattern_for_drops(_, _, broader) {
    any learn_platform(given) returned learned {
      given == all_series and identical(broader, learned)
    }
  }

  claim every genre, standards in result {
    any pattern_for_drops(given, own, _) returned chosen {
      given == all_series.filter(series => series.genre == genre)
        and identical(own, standards.for_scores)
        and identical(standards.for_drops, chosen)
    }
  }

  platform = learn_platform(all_series)
  var patterns = Map<Text, Standards>()
  for genre, members in all_series.group_by(series => series.genre) {
    own = learn_genre(members, platform)
    patterns[genre] = Standards {
      for_scores: own,
      for_drops: pattern_for_drops(members, own, platform),
    }
  }

  patterns
}
