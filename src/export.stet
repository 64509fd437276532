// Writes the chart as JSON, for the platform's own code. Shares are fractions of 1.
import json { Json }
import time { Date }
import ./chart { Chart, Unranked }
import ./drops { Drop }
import ./front { Page }
import ./genres { Group }
import ./ranking { Place }

data Document is Json {
  as_of: Date,
  wait_days: Int,
  goal_episode: Int,
  front_page: FrontPage?,  // This is left out unless it was asked for.
  ranked: List<RankedSeries>,
  unranked: List<UnrankedSeries>,
  drops: List<EpisodeDrop>,
  patterns: List<TypicalGroup>,
}

data FrontPage {
  seats: Int,
  new_seats: Int,
  per_genre: Int?,  // This is left out unless it was asked for.
  seated: List<SeatedSeries>,
  stalled: List<StalledSeries>,
}

data SeatedSeries { rank: Int, tied: Bool, series: Text, genre: Text, score: F64, newcomer: Bool }
data StalledSeries { rank: Int, tied: Bool, series: Text, last_release: Date }

data RankedSeries {
  rank: Int,
  tied: Bool,
  series: Text,
  genre: Text,
  score: F64,
  expected: F64,
  episodes: Int,
  readers: Int,
}

data UnrankedSeries { series: Text, genre: Text }
data EpisodeDrop { series: Text, episode: Int, readers: Int, lost: Int, typical_loss: F64 }
data TypicalGroup { genre: Text, episodes: Text, continuing: F64, strength: F64 }

// The fit isn't accurate to more places than this.
fn rounded(share: F64) -> F64 { share.round_to(4) }

fn typical_groups(chart: Chart) -> List<TypicalGroup> {
  var groups = List<TypicalGroup>()
  for genre in chart.patterns.keys().sorted() {
    for group in Group.all {
      typical = chart.patterns[genre].for_scores.at_group(group)
      groups.push(TypicalGroup {
        genre,
        episodes: group.episodes,
        continuing: rounded(typical.mean()),
        strength: typical.strength().round_to(1),
      })
    }
  }

  groups
}

fn front_page_of(page: Page) -> FrontPage {
  FrontPage {
    seats: page.request.plan.seats,
    new_seats: page.request.plan.new_seats,
    per_genre: page.request.plan.per_genre,
    seated: page.seated.map(seat => SeatedSeries {
      rank: seat.place.rank,
      tied: seat.place.is_tied,
      series: seat.place.entry.series,
      genre: seat.place.entry.genre,
      score: F64(seat.place.entry.score.cautious) / 1000.0,
      newcomer: seat.is_newcomer,
    }),
    stalled: page.stalled.map(stalled => StalledSeries {
      rank: stalled.place.rank,
      tied: stalled.place.is_tied,
      series: stalled.place.entry.series,
      last_release: stalled.last_release,
    }),
  }
}

// Each place is there once, in order, with its rank, its tie and its score.
spec fn shows_places(ranked: [RankedSeries], places: [Place]) -> Bool {
  ranked.size == places.size and every at, place in places {
    shown = ranked[at]
    shown.rank == place.rank
      and shown.tied == place.is_tied
      and shown.series == place.entry.series
      and shown.genre == place.entry.genre
      and identical(shown.score, F64(place.entry.score.cautious) / 1000.0)
  }
}

spec fn shows_unranked(shown: [UnrankedSeries], unranked: [Unranked]) -> Bool {
  shown.size == unranked.size and every at, other in unranked {
    shown[at].series == other.series and shown[at].genre == other.genre
  }
}

spec fn shows_drops(shown: [EpisodeDrop], drops: [Drop]) -> Bool {
  shown.size == drops.size and every at, drop in drops {
    shown[at].series == drop.series
      and shown[at].episode == drop.episode
      and shown[at].readers == drop.readers
      and shown[at].lost == drop.lost
  }
}

spec fn shows_page(shown: FrontPage, page: Page) -> Bool {
  shown.seats == page.request.plan.seats
    and shown.new_seats == page.request.plan.new_seats
    and shown.per_genre == page.request.plan.per_genre
    and shown.seated.size == page.seated.size
    and every at, seat in page.seated {
      item = shown.seated[at]
      item.rank == seat.place.rank
        and item.tied == seat.place.is_tied
        and item.series == seat.place.entry.series
        and item.genre == seat.place.entry.genre
        and identical(item.score, F64(seat.place.entry.score.cautious) / 1000.0)
        and item.newcomer == seat.is_newcomer
    }
    and shown.stalled.size == page.stalled.size
    and every at, stalled in page.stalled {
      item = shown.stalled[at]
      item.rank == stalled.place.rank
        and item.tied == stalled.place.is_tied
        and item.series == stalled.place.entry.series
        and item.last_release == stalled.last_release
    }
}

pub fn json_text(chart: Chart, front_page: Page?) -> Text {
  claim any written: Document {
    json.means(result, written)
      and written.goal_episode == chart.goal
      and shows_places(written.ranked, chart.places)
      and shows_unranked(written.unranked, chart.unranked)
      and shows_drops(written.drops, chart.drops)
      and match front_page {
        some(page) => written.front_page is some(shown) and shows_page(shown, page)
        none => written.front_page is none
      }
  }

  document = Document {
    as_of: chart.cutoff.as_of,
    wait_days: chart.cutoff.wait_days,
    goal_episode: chart.goal,
    front_page: front_page.map(page => front_page_of(page)),
    ranked: chart.places.map(place => RankedSeries {
      rank: place.rank,
      tied: place.is_tied,
      series: place.entry.series,
      genre: place.entry.genre,
      score: F64(place.entry.score.cautious) / 1000.0,
      expected: rounded(place.entry.score.expected),
      episodes: place.entry.episodes,
      readers: place.entry.readers,
    }),
    unranked: chart.unranked.map(other => UnrankedSeries {
      series: other.series,
      genre: other.genre,
    }),
    drops: chart.drops.map(drop => EpisodeDrop {
      series: drop.series,
      episode: drop.episode,
      readers: drop.readers,
      lost: drop.lost,
      typical_loss: rounded(drop.typical_loss),
    }),
    patterns: typical_groups(chart),
  }

  json.encode(document) + "\n"
}
